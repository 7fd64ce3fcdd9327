time,camp,altitude_m,wind_kph,temp_c,snow_cm
2027-05-20T00:00,Col,7906,60.0,-25.0,0.0
2027-05-20T00:00,Summit,8849,78.0,-29.0,0.0
2027-05-20T01:00,Col,7906,59.6,-24.5,0.0
2027-05-20T01:00,Summit,8849,77.4,-28.7,0.0
2027-05-20T02:00,Col,7906,59.2,-24.0,0.0
2027-05-20T02:00,Summit,8849,76.9,-28.3,0.0
2027-05-20T03:00,Col,7906,58.8,-23.5,0.0
2027-05-20T03:00,Summit,8849,76.3,-28.0,0.0
2027-05-20T04:00,Col,7906,58.3,-23.0,0.0
2027-05-20T04:00,Summit,8849,75.7,-27.7,0.0
2027-05-20T05:00,Col,7906,57.9,-22.5,0.0
2027-05-20T05:00,Summit,8849,75.1,-27.3,0.0
2027-05-20T06:00,Col,7906,57.5,-22.0,0.0
2027-05-20T06:00,Summit,8849,74.6,-27.0,0.0
2027-05-20T07:00,Col,7906,57.1,-21.5,0.0
2027-05-20T07:00,Summit,8849,74.0,-26.7,0.0
2027-05-20T08:00,Col,7906,56.7,-21.0,0.0
2027-05-20T08:00,Summit,8849,73.4,-26.3,0.0
2027-05-20T09:00,Col,7906,56.2,-20.5,0.0
2027-05-20T09:00,Summit,8849,72.9,-26.0,0.0
2027-05-20T10:00,Col,7906,55.8,-20.0,0.0
2027-05-20T10:00,Summit,8849,72.3,-25.7,0.0
2027-05-20T11:00,Col,7906,55.4,-19.5,0.0
2027-05-20T11:00,Summit,8849,71.7,-25.3,0.0
2027-05-20T12:00,Col,7906,55.0,-19.0,0.0
2027-05-20T12:00,Summit,8849,71.1,-25.0,0.0
2027-05-20T13:00,Col,7906,52.8,-19.4,0.0
2027-05-20T13:00,Summit,8849,70.6,-25.3,0.0
2027-05-20T14:00,Col,7906,50.7,-19.7,0.0
2027-05-20T14:00,Summit,8849,70.0,-25.5,0.0
2027-05-20T15:00,Col,7906,48.5,-20.1,0.0
2027-05-20T15:00,Summit,8849,66.3,-25.8,0.0
2027-05-20T16:00,Col,7906,46.3,-20.4,0.0
2027-05-20T16:00,Summit,8849,62.6,-26.0,0.0
2027-05-20T17:00,Col,7906,44.2,-20.8,0.0
2027-05-20T17:00,Summit,8849,58.9,-26.3,0.0
2027-05-20T18:00,Col,7906,42.0,-21.1,0.0
2027-05-20T18:00,Summit,8849,55.1,-26.5,0.0
2027-05-20T19:00,Col,7906,35.0,-21.5,0.0
2027-05-20T19:00,Summit,8849,51.4,-26.8,0.0
2027-05-20T20:00,Col,7906,33.3,-21.9,0.0
2027-05-20T20:00,Summit,8849,47.7,-27.1,0.0
2027-05-20T21:00,Col,7906,31.6,-22.2,0.0
2027-05-20T21:00,Summit,8849,44.0,-27.3,0.0
2027-05-20T22:00,Col,7906,29.9,-22.6,0.0
2027-05-20T22:00,Summit,8849,37.2,-27.6,0.0
2027-05-20T23:00,Col,7906,28.2,-22.9,0.0
2027-05-20T23:00,Summit,8849,35.3,-27.8,0.0
2027-05-21T00:00,Col,7906,26.5,-23.3,0.0
2027-05-21T00:00,Summit,8849,33.4,-28.1,0.0
2027-05-21T01:00,Col,7906,24.8,-23.6,0.0
2027-05-21T01:00,Summit,8849,31.5,-28.3,0.0
2027-05-21T02:00,Col,7906,23.1,-24.0,0.0
2027-05-21T02:00,Summit,8849,29.7,-28.6,0.0
2027-05-21T03:00,Col,7906,21.4,-23.4,0.0
2027-05-21T03:00,Summit,8849,27.8,-28.1,0.0
2027-05-21T04:00,Col,7906,19.7,-22.8,0.0
2027-05-21T04:00,Summit,8849,25.9,-27.7,0.0
2027-05-21T05:00,Col,7906,18.0,-22.2,0.0
2027-05-21T05:00,Summit,8849,24.0,-27.2,0.0
2027-05-21T06:00,Col,7906,20.0,-21.6,0.0
2027-05-21T06:00,Summit,8849,25.8,-26.8,0.0
2027-05-21T07:00,Col,7906,22.0,-21.0,0.0
2027-05-21T07:00,Summit,8849,27.6,-26.3,0.0
2027-05-21T08:00,Col,7906,24.0,-20.4,0.0
2027-05-21T08:00,Summit,8849,29.4,-25.8,0.0
2027-05-21T09:00,Col,7906,26.0,-19.8,0.0
2027-05-21T09:00,Summit,8849,31.2,-25.4,0.0
2027-05-21T10:00,Col,7906,28.0,-19.2,0.2
2027-05-21T10:00,Summit,8849,33.0,-24.9,0.0
2027-05-21T11:00,Col,7906,30.0,-18.6,0.5
2027-05-21T11:00,Summit,8849,46.0,-24.5,0.0
2027-05-21T12:00,Col,7906,32.0,-18.0,0.3
2027-05-21T12:00,Summit,8849,50.4,-24.0,0.0
2027-05-21T13:00,Col,7906,34.0,-18.5,0.0
2027-05-21T13:00,Summit,8849,54.8,-24.4,0.0
2027-05-21T14:00,Col,7906,36.0,-18.9,0.0
2027-05-21T14:00,Summit,8849,59.2,-24.7,0.0
2027-05-21T15:00,Col,7906,43.0,-19.4,0.0
2027-05-21T15:00,Summit,8849,63.6,-25.1,0.0
2027-05-21T16:00,Col,7906,44.9,-19.8,0.0
2027-05-21T16:00,Summit,8849,68.0,-25.5,0.0
2027-05-21T17:00,Col,7906,46.8,-20.3,0.0
2027-05-21T17:00,Summit,8849,68.9,-25.8,0.0
2027-05-21T18:00,Col,7906,48.6,-20.7,0.0
2027-05-21T18:00,Summit,8849,69.7,-26.2,0.0
2027-05-21T19:00,Col,7906,50.5,-21.2,0.0
2027-05-21T19:00,Summit,8849,70.6,-26.5,0.0
2027-05-21T20:00,Col,7906,52.4,-21.6,0.0
2027-05-21T20:00,Summit,8849,71.4,-26.9,0.0
2027-05-21T21:00,Col,7906,54.2,-22.1,0.0
2027-05-21T21:00,Summit,8849,72.3,-27.3,0.0
2027-05-21T22:00,Col,7906,56.1,-22.5,0.0
2027-05-21T22:00,Summit,8849,73.1,-27.6,0.0
2027-05-21T23:00,Col,7906,58.0,-23.0,0.0
2027-05-21T23:00,Summit,8849,74.0,-28.0,0.0
