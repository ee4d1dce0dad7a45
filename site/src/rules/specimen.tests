import ./fixtures { fruit }
import ./pattern { Pattern }

test "a click opens a popup, and another closes it" {
  var specimen = Specimen(fruit(each(Pattern.all.filter(pattern => pattern.has_popup()))))
  specimen.click_control()
  expect specimen.state.is_open
  specimen.click_control()
  expect not specimen.state.is_open and specimen.state.focus == :control
}

test "a click on an item does what the item is for" {
  pattern = each(Pattern.all)
  var specimen = Specimen(fruit(pattern))
  specimen.click_control()
  specimen.click_item(2)
  match pattern.effect {
    :runs | :goes => expect specimen.state.done == 2
    :picks | :toggles => expect specimen.state.chosen == [2]
    :fills => expect specimen.state.text == "Cherry"
  }
}

test "an item that isn't drawn can't be clicked or focused" {
  var specimen = Specimen(fruit(:action_menu))
  specimen.click_item(1)
  specimen.focus(:item(1))
  expect specimen.state == specimen.control.start()
}

test "a select keeps its place when the browser says again that it has the focus" {
  var specimen = Specimen(fruit(:select))
  specimen.press(:tab)
  specimen.press(:end)
  specimen.focus(:control)
  expect specimen.state.focus == :item(3)
  specimen.dismiss()
  expect specimen.state == State { focus: :control, chosen: [0] }
}
