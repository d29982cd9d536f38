import test_tabs { BrowserTab, open_tab }
import ./playing { draft, draft_and_field, field, go_to, pick }

with test_tabs

test "a speech that's being put together outlasts a reload" {
  tab = open_tab("/")
  pick(tab, "O elegant Crow")
  tab.reload()
  expect draft(tab) == "O elegant Crow"
}

type Edit = opener | tile | typing | dragging | removal | erasure | clearing
type Absence = reloading | closing | visiting_another_crow

fn edit_draft(tab: BrowserTab, change: Edit) {
  match change {
    :opener => tab.click("“O dazzling Crow”")
    :tile => tab.click("Empress")
    :typing => tab.type(field, "your vioce is")
    :dragging => tab.drag("Remove word 2, dazzling", "Remove word 1, O")
    :removal => tab.click("Remove word 3, Crow")
    :erasure => tab.click("Erase")
    :clearing => tab.click("Clear")
  }
}

test "after any edit, the fox can leave in any way and find his speech as it was" {
  set_time_limit(4m)
  absence = each(Absence.all)
  var tab = open_tab("/?crow=1")
  for change in Edit.all {
    edit_draft(tab, change)
    left = draft_and_field(tab)
    match absence {
      :reloading => tab.reload()
      :closing => {
        tab.close()
        tab = open_tab("/?crow=1")
      }
      :visiting_another_crow => {
        go_to(tab, "Mrs. Twopenny")
        pick(tab, "yet")
        expect draft_and_field(tab) == ("yet ".repeat(Int(change) + 1).trim(), "")
        tab.back()
      }
    }

    expect draft_and_field(tab) == left
  }
}
