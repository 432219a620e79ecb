import server/scenarios
import ./fixtures { busy_morning, item_named, lines_of, log_lengths, nine, ten }
import ./main { play }
import ./people { invited }

with scenarios

test "the presenter reorders what's still to come" {
  play(() => {
    pat = busy_morning().pat
    [mayor, choir, floods] =
      ["Mayor", "Choir", "Floods"].map(it => item_named(pat, it).id) else never
    pat.send(Server.arranging.reorder(nine, floods, mayor))
    log_lengths(pat, ["3:00", "10:00"])
    pat.send(Server.arranging.reorder(nine, choir, none))
    expect lines_of(pat)[1..5]
      == ["3:00 Floods 10:00", "13:00 Mayor 20:00", "33:00 Quiz 10:00", "43:00 Choir 15:00"]
    expect pat.send(Server.arranging.reorder(nine, each(floods, mayor), none)) fails e
      and e.message == "That item has already gone on air."
  })
}

test "an item that's dropped by hand stays out until it's put back" {
  play(() => {
    pat = busy_morning().pat
    mayor = item_named(pat, "Mayor").id
    pat.send(Server.arranging.set_pulled(nine, mayor, true))
    log_lengths(pat, ["3:00"])
    expect item_named(pat, "Mayor").status is :pulled and item_named(pat, "Choir").status is :on_air
    pat.send(Server.arranging.set_pulled(nine, mayor, false))
    expect lines_of(pat)[2] == "18:00 Mayor 20:00"
  })
}

test "nobody else arranges the hour, even for their own item" {
  play(() => {
    crew = busy_morning()
    mayor = item_named(crew.ann, "Mayor").id
    for other in [crew.ann, invited("sam", :presenter).0] {
      expect other.send(Server.arranging.reorder(nine, mayor, none)) fails e
        and e.kind is :forbidden
      expect other.send(Server.arranging.set_pulled(nine, mayor, true)) fails e
        and e.kind is :forbidden
    }

    expect crew.pat.send(Server.arranging.set_pulled(ten, mayor, true)) fails e
      and e.message.contains("another hour")
  })
}
