import test_tabs { css }
import server/scenarios
import ./main { play }
import ./small_mine { small_mine }

test "the list of trucks shows where each one stands" with scenarios, test_tabs {
  play(() => {
    tab = small_mine().sam.open_tab("/trucks")
    expect [1, 2, 3, 4, 5].map(row => tab.texts(css("tbody tr:nth-child({row}) td")).join("|")) == [
      "HT-1|Cat 793F|Planned|2|Mon 1 Mar|Mon 8 Mar",
      "HT-2|Cat 793F|Needs a stop|2|Fri 12 Mar|Fri 12 Mar",
      "HT-3|Komatsu 930E|Needs a stop|3|Wed 3 Mar|No date yet",
      "HT-4|Komatsu 930E|Up to date|0|Mon 1 Mar|Done",
      "HT-9|Cat 793F|Retired|0||",
    ]

    tab.click("HT-3")
    expect tab.title() == "HT-3"
  })
}
