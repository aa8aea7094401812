import test_tabs { css }
import server/scenarios
import ./account { signed_in }
import ./main { play }
import ./people { invited }

with scenarios

test "a caretaker lists the machines, and each has a name of its own" with test_tabs {
  play(() => {
    tab = signed_in("admin").open_tab("/machines")
    expect tab.is_visible("There are no washers yet.")
    tab.click("Add a dryer")
    tab.type("Cycle length in minutes", "5")
    tab.click("Add")
    expect tab.is_visible("A cycle takes from 10 to 240 minutes.")
    tab.type("Cycle length in minutes", "60")
    tab.click("Add")

    tab.click("Add a washer")
    tab.type("Name", "dryer 1")
    tab.click("Add")
    expect tab.is_visible("There's already a machine called Dryer 1.")
    tab.type("Name", "Big washer")
    tab.click("Add")
    expect tab.texts(css("li strong")) == ["Big washer", "Dryer 1"]
    expect tab.texts(css("li small")) == ["45 min cycle", "60 min cycle"]
  })
}

test "a resident can't add a machine" {
  play(() => {
    adding = Server.machines.add(:washer, "Mine", 30)
    expect invited("ann").0.send(adding) fails e and e.kind is :forbidden
  })
}
