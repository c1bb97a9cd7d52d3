// The example under "Try it" in README.md, step by step.
import test_tabs { css, open_tab }
import server/scenarios
import ./main { play }
import ./support/screens { backdate, held, outlook_in, sign_in_by_form, unexplained }

test "the README's example shows the figures that it says" with scenarios, test_tabs {
  play(() => {
    (tab, yesterday) = (open_tab("/"), "2027-02-28")
    sign_in_by_form(tab, "beth", "a-password")
    tab.type("Café's name", "The Wren")
    tab.type("Your name", "Beth")
    tab.type("First day", yesterday)
    tab.click("Open the book")

    tab.click("Count the drawer")
    tab.type("Cash in the drawer (£)", "100")
    backdate(tab, yesterday, "08:00")
    tab.click("Write it in")
    expect held(tab) == "£100.00"

    tab.click("Add takings")
    tab.type("Cash taken (£)", "60")
    backdate(tab, yesterday, "11:00")
    tab.click("Write it in")
    expect held(tab) == "£160.00"

    tab.click("Count the drawer")
    tab.type("Cash in the drawer (£)", "148")
    backdate(tab, yesterday, "17:00")
    expect outlook_in(tab) == "The book expects £160.00, so that's £12.00 short."
    tab.click("Write it in")
    expect held(tab) == "£148.00" and unexplained(tab) == "£12.00 short"

    tab.click(css("button", text: "Add a receipt"))
    tab.type("Amount paid (£)", "8.40")
    tab.type("What for", "Milk and dairy")
    tab.click("Write it in")
    expect tab.texts(css(".gaps .stamp")) == ["£3.60 short"] and held(tab) == "£148.00"
    expect tab.is_visible("Late entries have explained £8.40.")
  })
}
