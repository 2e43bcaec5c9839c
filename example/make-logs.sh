#!/bin/sh
# make-logs.sh FOLDER [SECONDS]
#
# Makes up a bench test, as signals.csv and recorded.csv in FOLDER. The recorder's clock is 1234.5 s
# ahead and gains 180 ppm, and the recorder has seven faults in the first five minutes.
set -eu
mkdir -p "$1"
cd "$1"

LC_ALL=C awk -v seconds="${2:-300}" '
function compass(angle) { return (angle % 360 + 360) % 360 }

function fed(channel, t,    lap) {
  lap = t % 300
  if (channel == "altitude") return 3200 - 3000 * cos(t / 47) + 150 * sin(t / 6.1)
  if (channel == "airspeed") return 190 - 55 * cos(t / 45) + 12 * sin(t / 8.3)
  if (channel == "heading") return compass(290 + 1.7 * t + 50 * sin(t / 11))
  if (channel == "vertical acceleration") return 1 + 0.3 * sin(t / 2.3) * sin(t / 29)
  if (channel == "autopilot") return lap < 61 || lap >= 278 ? "OFF" : lap < 205 ? "NAV" : "APPROACH"
  return lap < 22 || lap >= 259 ? "DOWN" : lap < 31 || lap >= 250 ? "TRANSIT" : "UP"
}

function stored(channel, t,    value) {
  value = fed(channel, t)
  if (channel == "altitude" && t > 84 && t < 89) return "lost"
  if (channel == "altitude" && t > 201 && t < 201.25) return int(value) + 1024
  if (channel == "altitude") return 4 * int(value / 4 + rand())
  if (channel == "airspeed") return sprintf("%.1f", t > 168 && t < 190 ? fed(channel, 168) : value)
  if (channel == "heading") return sprintf("%.1f", compass(value + (t > 268 && t < 272) * 9))
  if (channel == "vertical acceleration" && t > 130 && t < 130.5) return ""
  if (channel == "vertical acceleration") return sprintf("%.3f", value + (rand() - 0.5) / 100)
  if (channel == "landing gear" && t > 140 && t < 142) return "DOWN"
  if (channel == "autopilot" && t > 200 && t < 221) return "NAV"
  return value
}

BEGIN {
  srand(1)
  split("altitude,airspeed,heading,vertical acceleration,landing gear,autopilot", names, ",")
  count = split("4,1,2,8,1,0.5", rates, ",")
  print "time,channel,value" > "signals.csv"
  print "time,channel,value" > "recorded.csv"
  for (c = 1; c <= count; c++) {
    for (i = 0; i <= seconds * 10; i++)
      printf "%.1f,%s,%s\n", i / 10, names[c], fed(names[c], i / 10) > "signals.csv"
    for (t = c / 50; t < seconds; t += 1 / rates[c])
      printf "%.4f,%s,%s\n", 1234.5 + t * 1.00018, names[c], stored(names[c], t) > "recorded.csv"
  }
}'
