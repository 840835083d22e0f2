import test_tabs { css }
import server/scenarios { wait }
import ./helpers/accounts { joined, load_sample, sample_member }
import ./helpers/clock { go_to, march }
import ./helpers/shown { chances, table_rows }
import ./helpers/steps { give_up, say_no, say_yes, win }
import ./helpers/stories { ann_has_won }
import ./main { play, play_rigged }

with scenarios, test_tabs

test "an open week shows everyone's odds, and numbers each lot once" {
  play(() => {
    tab = load_sample().open_tab("/")
    tab.click("Everyone's odds, and your note")
    expect chances(tab)
      == ["Amara Okafor 8%", "Joel Mensah 17%", "Ruth Adler 33%", "Tomas Berg 42%"]
    expect tab.texts(css("tbody .lot")) == List.filled_by(12, index => "{index + 1}")
  })
}

test "a drawn week keeps the odds that it closed with, and marks the winner's lot" {
  play(() => {
    tab = load_sample().open_tab("/weeks/2027-02-22")
    expect chances(tab) == ["Amara Okafor 38%", "Ines Duarte 38%", "Ruth Adler 0%", "Wei Chen 23%"]
    [lot] = tab.texts(css("tbody .is-drawn")) else panic("one lot is drawn")
    expect tab.is_visible("Amara Okafor won, with lot {lot}.")
    expect tab.has_text(css("tr:has(.is-drawn)"), "Amara Okafor")
    expect tab.has_text(css(".alert"), "A priority draw")
    expect sample_member("amara")
      .open_tab("/weeks/2027-02-22")
      .is_visible("You won, with lot {lot}.")
  })
}

test "every member sees a drawn week's standbys, with those who had priority first" {
  play(() => {
    tab = load_sample().open_tab("/weeks/2027-02-22")
    standbys = tab.texts(css(".standbys li"))
    expect standbys[..2].sorted() == ["Ines Duarte", "Wei Chen"] and standbys[2..] == ["Ruth Adler"]
    his = sample_member("joel").open_tab("/weeks/2027-02-22")
    expect his.texts(css(".standbys li")) == standbys
    his.visit("/weeks/2027-03-08")
    expect not his.is_visible("Standbys")
  })
}

test "the only lot in a draw is lot 1, and a member's own name is marked" {
  play(() => {
    (ann, bo) = (joined("ann"), joined("bo"))
    win(ann, 1)
    (hers, his) = (ann.open_tab("/weeks/2027-03-08"), bo.open_tab("/weeks/2027-03-08"))
    expect hers.is_visible("You won, with lot 1.") and hers.texts(css("tbody .is-drawn")) == ["1"]
    expect hers.texts(css(".mine")) == ["ann"] and his.count(css(".mine")) == 0
  })
}

test "the results list each week's winner, her chance, and what became of her loan" {
  play(() => {
    rows = table_rows(load_sample().open_tab("/results"))
    expect rows.size == 12 and rows[9].starts_with("Dec 28 – Jan 3, 2027")
    expect rows[..4] == [
      "Mar 1 – 7, 2027 | Wei Chen · priority | 100% | 2 | To collect",
      "Feb 22 – 28, 2027 | Amara Okafor · priority | 38% | 4 | Returned",
      "Feb 15 – 21, 2027 | Tomas Berg | 57% | 2 | Called off",
      "Feb 8 – 14, 2027 | Ines Duarte | 63% | 3 | In doubt",
    ]
  })
}

test "the results and the week's page keep its winner, and follow it once she has given it up" {
  play_rigged(() => {
    cast = ann_has_won()
    go_to(march(12, 15))
    (results, page) = (cast.cass.open_tab("/results"), cast.cass.open_tab("/weeks/2027-03-15"))
    expect table_rows(results)[0] == "Mar 15 – 21, 2027 | ann | 50% | 3 | To collect"

    give_up(cast.ann, 2)
    wait(5s)
    expect table_rows(results)[0]
      .ends_with("ann · gave it up, and it's offered to bo | 50% | 3 | On offer")
    expect page.has_text(
      css(".given-up"),
      "ann gave it up. It's offered to bo until Sat, Mar 13 at 3:00",
    )
    expect page.texts(css(".standbys li")) == ["bo Has the offer", "cy"]

    say_no(cast.bo, 2)
    wait(5s)
    expect page.texts(css(".standbys li")) == ["bo", "cy Has the offer"]

    if each(true, false) {
      say_yes(cast.cy, 2)
      wait(5s)
      expect table_rows(results)[0]
        .ends_with("ann · gave it up, and cy took it | 50% | 3 | To collect")
      expect page.is_visible("ann gave it up. cy took it.")
      expect page.texts(css(".standbys li")) == ["bo", "cy Took it"]
    } else {
      say_no(cast.cy, 2)
      wait(5s)
      expect table_rows(results)[0].ends_with("ann · gave it up | 50% | 3 | Given up")
      expect page.is_visible("ann gave it up. Nobody took it.") and page.is_visible("Given up")
    }

    expect page.is_visible("ann won, with lot 1.")
    expect chances(page) == ["ann 50%", "bo 33%", "cy 17%"]
  })
}

test "screens with nothing to list say so" {
  play(() => {
    tab = joined("ann").open_tab("/results")
    expect tab.is_visible("No week has been drawn yet.")
    tab.visit("/weeks/2027-03-08")
    expect tab.is_visible("There are no entries for this week.")
    tab.visit("/weeks/2027-03-09")
    expect tab.is_visible("There's no draw for that date.")
  })
}
