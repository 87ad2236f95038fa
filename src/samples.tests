import test_tabs { css }
import server/scenarios
import ./main { play }
import ./treatments
import ./helpers/accounts { dentist, receptionist }

test "the samples are loaded once, as drafts" with scenarios, test_tabs {
  play(() => {
    (lee, ann) = (dentist(), receptionist())
    expect ann.send(Server.samples.load()) fails e and e.kind is :forbidden
    tab = lee.open_tab("/treatments")
    tab.click("Load sample treatments")
    expect tab.count(css("tbody tr")) == 6 and tab.texts(css("nav .badge")) == ["3"]
    expect tab.texts(css("tbody td:last-child")) == ["4", "5", "2", "3", "6", "2"]
    expect ann.send(Server.treatments.list()).is_empty()
    expect lee.send(Server.samples.load()) fails e and e.message.contains("an empty library")
  })
}
