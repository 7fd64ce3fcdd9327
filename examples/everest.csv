time,camp,altitude_m,wind_kph,temp_c,snow_cm
2027-05-20T00:00,BC,5364,13.2,-9.1,0.0
2027-05-20T00:00,C1,6065,18.8,-13.6,0.0
2027-05-20T00:00,C2,6400,23.2,-16.0,0.0
2027-05-20T00:00,C3,7200,43.5,-20.4,0.0
2027-05-20T00:00,Col,7906,61.8,-24.8,0.0
2027-05-20T00:00,Summit,8849,77.6,-30.9,0.0
2027-05-20T01:00,BC,5364,12.3,-9.3,0.0
2027-05-20T01:00,C1,6065,19.0,-13.9,0.0
2027-05-20T01:00,C2,6400,22.4,-15.7,0.0
2027-05-20T01:00,C3,7200,39.4,-20.6,0.0
2027-05-20T01:00,Col,7906,58.4,-25.1,0.0
2027-05-20T01:00,Summit,8849,73.4,-30.9,0.0
2027-05-20T02:00,BC,5364,11.3,-8.7,0.0
2027-05-20T02:00,C1,6065,17.2,-13.5,0.0
2027-05-20T02:00,C2,6400,19.6,-15.7,0.0
2027-05-20T02:00,C3,7200,36.2,-20.7,0.0
2027-05-20T02:00,Col,7906,54.6,-24.7,0.0
2027-05-20T02:00,Summit,8849,66.9,-30.9,0.0
2027-05-20T03:00,BC,5364,11.3,-8.2,0.0
2027-05-20T03:00,C1,6065,16.2,-12.9,0.0
2027-05-20T03:00,C2,6400,18.4,-15.3,0.0
2027-05-20T03:00,C3,7200,34.0,-20.2,0.0
2027-05-20T03:00,Col,7906,49.2,-24.8,0.0
2027-05-20T03:00,Summit,8849,61.1,-30.4,0.0
2027-05-20T04:00,BC,5364,9.1,-8.0,0.0
2027-05-20T04:00,C1,6065,12.3,-12.5,0.0
2027-05-20T04:00,C2,6400,14.4,-14.6,0.0
2027-05-20T04:00,C3,7200,26.3,-19.4,0.0
2027-05-20T04:00,Col,7906,38.6,-24.1,0.0
2027-05-20T04:00,Summit,8849,48.6,-30.1,0.0
2027-05-20T05:00,BC,5364,7.0,-6.9,0.0
2027-05-20T05:00,C1,6065,9.1,-11.6,0.0
2027-05-20T05:00,C2,6400,10.0,-13.5,0.0
2027-05-20T05:00,C3,7200,19.3,-19.1,0.0
2027-05-20T05:00,Col,7906,29.0,-23.2,0.0
2027-05-20T05:00,Summit,8849,35.7,-29.8,0.0
2027-05-20T06:00,BC,5364,5.7,-5.9,0.0
2027-05-20T06:00,C1,6065,8.4,-10.7,0.0
2027-05-20T06:00,C2,6400,10.5,-12.4,0.0
2027-05-20T06:00,C3,7200,18.5,-17.8,0.0
2027-05-20T06:00,Col,7906,25.2,-22.9,0.0
2027-05-20T06:00,Summit,8849,32.6,-28.6,0.0
2027-05-20T07:00,BC,5364,5.9,-4.6,0.0
2027-05-20T07:00,C1,6065,7.6,-9.2,0.0
2027-05-20T07:00,C2,6400,7.8,-11.7,0.0
2027-05-20T07:00,C3,7200,14.7,-17.0,0.0
2027-05-20T07:00,Col,7906,23.3,-21.9,0.0
2027-05-20T07:00,Summit,8849,27.0,-28.3,0.0
2027-05-20T08:00,BC,5364,3.7,-3.6,0.0
2027-05-20T08:00,C1,6065,5.7,-7.9,0.0
2027-05-20T08:00,C2,6400,6.4,-10.5,0.0
2027-05-20T08:00,C3,7200,13.0,-15.7,0.0
2027-05-20T08:00,Col,7906,18.3,-21.1,0.0
2027-05-20T08:00,Summit,8849,23.3,-27.7,0.0
2027-05-20T09:00,BC,5364,3.8,-2.1,0.0
2027-05-20T09:00,C1,6065,6.2,-7.3,0.0
2027-05-20T09:00,C2,6400,8.5,-9.5,0.0
2027-05-20T09:00,C3,7200,13.8,-15.3,0.0
2027-05-20T09:00,Col,7906,19.8,-20.0,0.0
2027-05-20T09:00,Summit,8849,25.0,-26.5,0.0
2027-05-20T10:00,BC,5364,4.5,-1.4,0.0
2027-05-20T10:00,C1,6065,6.3,-6.4,0.0
2027-05-20T10:00,C2,6400,8.6,-8.6,0.0
2027-05-20T10:00,C3,7200,14.3,-14.1,0.0
2027-05-20T10:00,Col,7906,20.3,-19.8,0.0
2027-05-20T10:00,Summit,8849,25.4,-26.4,0.0
2027-05-20T11:00,BC,5364,5.6,-0.7,0.0
2027-05-20T11:00,C1,6065,5.9,-5.6,0.0
2027-05-20T11:00,C2,6400,8.2,-7.5,0.0
2027-05-20T11:00,C3,7200,14.7,-13.4,0.0
2027-05-20T11:00,Col,7906,21.9,-18.7,0.0
2027-05-20T11:00,Summit,8849,27.5,-25.6,0.0
2027-05-20T12:00,BC,5364,5.0,-0.1,0.0
2027-05-20T12:00,C1,6065,8.9,-5.1,0.0
2027-05-20T12:00,C2,6400,10.6,-7.1,0.0
2027-05-20T12:00,C3,7200,18.2,-13.4,0.0
2027-05-20T12:00,Col,7906,26.3,-18.5,0.0
2027-05-20T12:00,Summit,8849,32.6,-25.3,0.0
2027-05-20T13:00,BC,5364,7.2,0.2,0.0
2027-05-20T13:00,C1,6065,10.3,-5.0,0.0
2027-05-20T13:00,C2,6400,10.5,-6.9,0.0
2027-05-20T13:00,C3,7200,21.8,-12.9,0.0
2027-05-20T13:00,Col,7906,29.5,-18.4,0.0
2027-05-20T13:00,Summit,8849,37.3,-25.2,0.0
2027-05-20T14:00,BC,5364,8.4,0.2,0.7
2027-05-20T14:00,C1,6065,10.5,-5.2,0.7
2027-05-20T14:00,C2,6400,13.5,-7.3,0.7
2027-05-20T14:00,C3,7200,25.4,-13.2,0.3
2027-05-20T14:00,Col,7906,34.7,-18.8,0.0
2027-05-20T14:00,Summit,8849,43.7,-25.2,0.0
2027-05-20T15:00,BC,5364,8.5,-0.3,1.3
2027-05-20T15:00,C1,6065,13.4,-5.2,1.3
2027-05-20T15:00,C2,6400,15.5,-7.6,1.3
2027-05-20T15:00,C3,7200,27.6,-13.5,0.6
2027-05-20T15:00,Col,7906,40.7,-18.9,0.0
2027-05-20T15:00,Summit,8849,51.9,-25.5,0.0
2027-05-20T16:00,BC,5364,10.5,-1.3,2.0
2027-05-20T16:00,C1,6065,13.6,-6.4,2.0
2027-05-20T16:00,C2,6400,17.4,-8.4,2.0
2027-05-20T16:00,C3,7200,32.1,-14.1,0.9
2027-05-20T16:00,Col,7906,46.1,-19.7,0.0
2027-05-20T16:00,Summit,8849,58.0,-26.1,0.0
2027-05-20T17:00,BC,5364,12.3,-2.5,2.6
2027-05-20T17:00,C1,6065,15.3,-6.8,2.6
2027-05-20T17:00,C2,6400,19.1,-9.3,2.6
2027-05-20T17:00,C3,7200,35.1,-14.9,1.2
2027-05-20T17:00,Col,7906,51.6,-20.3,0.0
2027-05-20T17:00,Summit,8849,63.7,-26.5,0.0
2027-05-20T18:00,BC,5364,13.0,-3.5,2.0
2027-05-20T18:00,C1,6065,17.8,-7.9,2.0
2027-05-20T18:00,C2,6400,22.0,-10.5,2.0
2027-05-20T18:00,C3,7200,38.2,-15.8,0.9
2027-05-20T18:00,Col,7906,56.2,-20.7,0.0
2027-05-20T18:00,Summit,8849,71.7,-27.6,0.0
2027-05-20T19:00,BC,5364,14.5,-4.5,1.3
2027-05-20T19:00,C1,6065,20.1,-9.5,1.3
2027-05-20T19:00,C2,6400,22.5,-11.7,1.3
2027-05-20T19:00,C3,7200,42.3,-17.0,0.6
2027-05-20T19:00,Col,7906,62.8,-21.8,0.0
2027-05-20T19:00,Summit,8849,76.5,-28.1,0.0
2027-05-20T20:00,BC,5364,15.2,-5.8,0.7
2027-05-20T20:00,C1,6065,21.4,-10.4,0.7
2027-05-20T20:00,C2,6400,24.4,-12.7,0.7
2027-05-20T20:00,C3,7200,46.9,-18.1,0.3
2027-05-20T20:00,Col,7906,67.7,-22.7,0.0
2027-05-20T20:00,Summit,8849,84.3,-28.6,0.0
2027-05-20T21:00,BC,5364,14.7,-6.7,0.0
2027-05-20T21:00,C1,6065,21.0,-11.6,0.0
2027-05-20T21:00,C2,6400,25.0,-13.7,0.0
2027-05-20T21:00,C3,7200,45.0,-19.0,0.0
2027-05-20T21:00,Col,7906,64.6,-23.2,0.0
2027-05-20T21:00,Summit,8849,79.8,-29.6,0.0
2027-05-20T22:00,BC,5364,13.6,-7.6,0.0
2027-05-20T22:00,C1,6065,18.5,-12.3,0.0
2027-05-20T22:00,C2,6400,22.4,-14.9,0.0
2027-05-20T22:00,C3,7200,41.7,-19.5,0.0
2027-05-20T22:00,Col,7906,61.3,-23.8,0.0
2027-05-20T22:00,Summit,8849,76.7,-30.1,0.0
2027-05-20T23:00,BC,5364,12.4,-8.4,0.0
2027-05-20T23:00,C1,6065,19.2,-13.2,0.0
2027-05-20T23:00,C2,6400,22.4,-15.5,0.0
2027-05-20T23:00,C3,7200,40.0,-20.4,0.0
2027-05-20T23:00,Col,7906,57.8,-24.9,0.0
2027-05-20T23:00,Summit,8849,74.2,-30.4,0.0
