// The round that README.md walks through, press by press.
import test_tabs { BrowserTab, css, open_tab }
import server/scenarios
import ./account { sign_in_by_form }
import ./helpers/running { voter }
import ./main { play }

fn send_question(tab: BrowserTab, text: Str, button: Str) {
  tab.type("Your question", text)
  tab.type("Topic", "treatment")
  tab.click(button)
}

test "one admin takes a round from its start to a published list" with scenarios, test_tabs {
  do_others_vote = each(false, true)
  play(() => {
    tab = open_tab("/")
    sign_in_by_form(tab, "admin", "a-password")
    tab.click("Coordinate")
    tab.type("Title", "Our priorities")
    tab.click("Start collecting questions")

    tab.click("Take part")
    tab.click(css("button strong", text: "I'm a patient"))
    send_question(tab, "Does rest help?", "Send suggestion")

    tab.click("Coordinate")
    tab.click("Accept Does rest help?")
    send_question(tab, "Does diet help?", "Add to the ballot")
    tab.type("Last day to vote", "2027-03-02")
    tab.click("Open voting")
    tab.click("Yes, open voting")

    tab.click("Take part")
    tab.click(css("input[aria-label='Does diet help?']"))
    if do_others_vote {
      for name in ["ann", "bo"] { _ = voter(name, :patients, ["Does diet help?"]) }
    }

    tab.click("Coordinate")
    tab.click("Close voting now")
    tab.click("Yes, close voting")
    tab.click("Publish")
    tab.click("Yes, publish it")

    visitor = open_tab("/results/1", browser: "library")
    (listed, figures) =
      (visitor.texts(css(".top-ten .question")), visitor.texts(css(".rank, .score")))
    if do_others_vote {
      expect listed == ["Does diet help?", "Does rest help?"]
      expect figures == ["1", "Score 100.0", "2", "Score 0.0"]
    } else {
      expect listed == ["Does rest help?", "Does diet help?"] and figures.is_empty()
    }
  })
}
