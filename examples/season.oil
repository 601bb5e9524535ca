# The farm counts twice. In between, oil is pressed, moved, bottled and wasted.
tank mill.vat 900
tank farm.north 5000
tank bottler.line 40

snapshot farm
wait 5
press mill.vat 1200
send mill.vat farm.north 2000
send farm.north bottler.line 500
wait 2
bottle bottler.line 300
waste farm.north 15
snapshot farm
wait 5
reconcile farm-1 farm-2
