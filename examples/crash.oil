# The bottler records its tanks and sends its markers, but its part is lost and it crashes.
# The snapshot has no total until the bottler restarts and sends that part again.
tank mill.press 900
tank farm.north 5000
tank bottler.line 40

send farm.north bottler.line 300
lose part bottler mill
snapshot mill
wait 3
crash bottler
send farm.north bottler.line 50
wait 30
show
restart bottler
wait 30
