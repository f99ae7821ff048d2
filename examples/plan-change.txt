# Ann changes her plan. The store has the copies east, west and north.
phone at east: set plan basic
settle

# Her next page goes to west, which still has the old plan, so east serves it.
delay east north 500ms
phone at east: set plan gold
phone at west: get plan

# Her laptop takes on what her phone has seen. It can only reach west, so it waits.
merge phone laptop
laptop only west: get plan; set roaming on

# North hears of the roaming before the plan that it was added to, and holds it back.
wait 100ms
show

# With east dead, north can't catch up. West can still serve her, until it's killed too.
kill east
laptop at north: get plan
kill west
laptop wait 50ms: get plan

# Both come back from their files, and send north what it missed.
restart east
restart west
laptop only north: get plan; get roaming
