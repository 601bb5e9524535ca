# The farm starts a snapshot while 120 liters are on their way to it. The mill's marker overtakes
# them, and the bottler's marker is overtaken by 15 liters that were sent after it.
tank mill.press 900
tank farm.north 5000
tank bottler.line 40

delay transfer mill farm 6
delay marker bottler farm 4
send mill.press farm.north 120
snapshot farm
wait 1
send bottler.line farm.north 15
wait 10
