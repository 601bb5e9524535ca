# The farm starts a count while 120 liters are on their way to it.
tank mill.vat 900
tank farm.north 5000
tank bottler.line 40

send mill.vat farm.north 120
snapshot farm
wait 3
