time,camp,altitude_m,wind_kph,temp_c,snow_cm
2027-05-20T06:00,Summit,8849,29,-25,0
2027-05-20T07:00,Summit,8849,30,-25,0
2027-05-20T08:00,Summit,8849,30.1,-25,0
2027-05-20T09:00,Summit,8849,32,-25,0
2027-05-20T06:00,Col,7906,29,-20,0
2027-05-20T07:00,Col,7906,30,-20,0
2027-05-20T08:00,Col,7906,31,-20,0
2027-05-20T09:00,Col,7906,35,-20,0
