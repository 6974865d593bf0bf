frlfshhlr
frlfsfshlrl
lfrfrflffhl
frlhhfrsflhl
flhrhlrhfhsr
frlfslrfhrsf
