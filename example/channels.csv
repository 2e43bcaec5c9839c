channel,kind,unit,tolerance,rate
altitude,number,ft,25,4
airspeed,number,kt,2,1
heading,heading,deg,1.5,2
vertical acceleration,number,g,0.03,8
landing gear,state,,,1
autopilot,state,,,0.5
