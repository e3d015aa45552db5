import test_tabs { css, open_tab }
import server/scenarios
import ./account { sign_in_by_form }
import ./main { play }

test "README.md's example runs as shown" with scenarios, test_tabs {
  play(() => {
    tab = open_tab("/")
    sign_in_by_form(tab, "admin", "a-password")
    tab.click("Enter a batch")
    tab.type("Species", "Anigozanthos manglesii")
    tab.type("Collected on", "2024-01-15")
    tab.type("Seeds received", "500")
    tab.type("Reserve", "100")
    tab.click("Save batch")

    for (on, sprouted) in [("2025-03-01", "23"), ("2026-03-01", "12")] {
      expect tab.is_visible("It's tested every 12 months.")
      tab.click("Record a test")
      expect tab.value("Seeds sown") == "25"
      tab.type("Sown on", on)
      tab.type(css("dialog select"), "Smoke")
      tab.type("Sprouted", sprouted)
      tab.click("Save test")
    }

    expect tab.texts(css(".series text")) == ["92%", "48%"]
    expect tab.is_visible("It's tested every 6 months, down from 12 because it has declined.")
    expect tab.is_visible("1 Sept 2026") and tab.is_visible("Collect this seed again")
  })
}
