# All three sites count at once, while packets are lost, repeated and delayed, and sites crash.
seed 7
tank mill.press 900
tank farm.north 5000
tank farm.south 3000
tank bottler.line 40

loss 30%
repeats 20%
delays 1..12
crashes 5% for 5..20

send mill.press farm.north 120
send farm.south bottler.line 500
snapshot mill
snapshot farm
send mill.press farm.south 75
send bottler.line farm.north 10
snapshot bottler
wait 5
send farm.north bottler.line 250
wait 1000
