import server/scenarios
import ./account { joined }
import ./main { play }
import ./museum { registered }

with scenarios

test "one member can't go on registering specimens, and doesn't stop another" {
  set_time_limit(5m)
  play(() => {
    (ann, bo) = (joined("ann"), joined("bo"))
    for _ in 0..1_000 { _ = registered(ann, "Cube") }
    expect registered(ann, "Cube") fails e and e.message.contains("try again tomorrow")
    expect registered(bo, "Pebble") succeeds
  })
}
