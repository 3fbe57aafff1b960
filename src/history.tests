import calls { Edit }
import test_tabs { css }
import server/scenarios { TestClient, wait }
import ./board { take_offer }
import ./depot
import ./districts { harbor, market, open_town }
import ./driving
import ./drums { post_drum }
import ./main { play }
import ./restaurants { restaurant }
import ./route { Liters }
import ./shifts { driver }
import ./town { Settings }

pub fn collect_from(owner: TestClient, collector: TestClient, liters: Liters) {
  drum = post_drum(owner, liters, until: "23:59")
  take_offer(collector, drum)
  collector.send(Server.driving.collect(drum, liters))
}

pub fn liters_listed(client: TestClient) -> List<Int> {
  client.send(Server.history.ledger(none)).records.map(record => record.liters)
}

test "each person sees their own collections, by the depot's months" with scenarios, test_tabs {
  play(() => {
    (admin, luigi, wong) = (open_town(), restaurant("luigi", harbor), restaurant("wong", market))

    // There it's 23:00 on the last day of February.
    _ = admin.send(
      Server.depot.save_settings(Edit.of(Settings {}, Settings { zone: "Pacific/Honolulu" }))
    )
    collect_from(wong, driver("ann", until: "23:59"), 40)
    wait(2h)
    (bo, cy) = (driver("bo"), driver("cy"))
    collect_from(luigi, bo, 900)
    wait(5m)
    collect_from(wong, cy, 300)
    expect liters_listed(luigi) == [900] and liters_listed(cy) == [300]

    tab = admin.open_tab("/collected")
    expect tab.texts(css(".stats dd")) == ["1,200 L", "2"]
    expect tab.texts(css("td"))
      == ["Mar 1, 01:05", "wong", "cy", "300", "Mar 1, 01:00", "luigi", "bo", "900"]
    tab.type("Search", "wong")
    wait(1s)
    expect tab.texts(css(".stats dd")) == ["300 L", "1"]
    tab.click("February 2027")
    expect tab.texts(css("td")) == ["Feb 28, 23:00", "wong", "ann", "40"]
    tab.visit("/dispatch")
    expect tab.texts(css(".stats dd"))[4] == "1,200 L"
  })
}
