rule,surcharge,zones,weight_kg,length_cm,size_cm,price,reason
W1,weight,any,under 21,any,any,0.00,Standard weight
W2,weight,local,from 21 under 31.5,any,any,0.00,Heavy but on a local round
W3,weight,mainland remote island,from 21 under 31.5,any,any,4.50,Heavy
W4,weight,any,from 31.5 up to 50,any,any,12.00,Two-person lift
W5,weight,any,over 50,any,any,25.00,Needs a tail lift
S1,size,any,any,up to 120,up to 300,0.00,Standard size
S2,size,any,under 31.5,over 120 under 200,up to 300,6.00,Too long for the belt
S3,size,any,from 31.5,over 120 under 200,up to 300,0.00,Long but already carried by hand
S4,size,any,any,from 200,any,18.00,Oversize by length
S5,size,any,any,any,over 300,18.00,Oversize by bulk
A1,area,local mainland,any,any,any,0.00,Standard area
A2,area,remote,up to 2,up to 60,any,0.00,Goes on the mail van
A3,area,remote,over 2,any,any,3.50,Remote and too heavy for the mail van
A4,area,remote,any,over 60,any,3.50,Remote and too long for the mail van
A5,area,island,under 21,any,any,7.00,Ferry
A6,area,island,from 21,any,any,8.04,Ferry for a heavy parcel
surcharges,weight; size; area,,,,,,
