import test_tabs { css }
import server/scenarios
import ./helpers/accounts { load_sample, sample_member }
import ./helpers/shown { table_rows }
import ./main { play }

with scenarios, test_tabs

test "everyone's lots are listed, most first, with the repeat loans that are owed" {
  play(() => {
    rows = table_rows(load_sample().open_tab("/lots"))
    expect rows.size == 8
    expect rows[..3] == ["Ines Duarte Owed 1 repeat loan | 6", "Tomas Berg | 5", "Ruth Adler | 4"]
  })
}

test "a member's statement adds up to her extra lots" {
  play(() => {
    _ = load_sample()
    tab = sample_member("ines").open_tab("/lots")
    expect tab.is_visible("You hold 6 lots")
    expect tab.texts(css(".statement .big-figure")) == ["+1", "+4", "−4", "+1", "+1", "+1", "+1"]
    expect tab.texts(css(".statement div > span"))[..3]
      == ["Lost the draw", "Refund: the gauge had drifted", "Won the draw"]
    expect sample_member("tomas").open_tab("/lots").is_visible("Refund: the loan was called off")
  })
}
