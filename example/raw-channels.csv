channel,kind,unit,tolerance,rate,source,bits,signed,invalid,scale,bias,codes
altitude,number,ft,25,4,W1,,,,4,-1000,
airspeed,number,kt,2,1,W2,3-12,,,0.5,,
heading,heading,deg,1.5,2,W3,1-12,,,0.087890625,,
vertical acceleration,number,g,0.03,8,W4,1-12,yes,-2048,0.002,1,
landing gear,state,,,1,W2,1-2,,,,,0=UP;1=TRANSIT;2=DOWN
autopilot,state,,,0.5,W5,,,,,,0=OFF;1=NAV;2=APPROACH
