{"nickname":"","place":"The checkout page of an imaginary shop","answers":{"purpose":"sets_value","typing":"no_typing","amount":"one","showing":"pops_up"},"name":"Delivery","item_lines":"Standard\nExpress\nNext day\nCollect in store","observations":[["select",[
  [{"goal":"enters","key":"tab","times":1},{"outcome":"same","note":"","workaround":"","needs_mouse":false}],
  [{"goal":"passes","key":"tab","times":1},{"outcome":"same","note":"","workaround":"","needs_mouse":false}],
  [{"goal":"returns","key":"shift_tab","times":1},{"outcome":"same","note":"","workaround":"","needs_mouse":false}],
  [{"goal":"backs_out","key":"shift_tab","times":1},{"outcome":"same","note":"","workaround":"","needs_mouse":false}],
  [{"goal":"opens","key":"enter","times":1},{"outcome":"other","note":"Enter places the order.","workaround":"","needs_mouse":false}],
  [{"goal":"opens","key":"space","times":1},{"outcome":"same","note":"","workaround":"","needs_mouse":false}],
  [{"goal":"opens","key":"down","times":1},{"outcome":"also_scrolls","note":"","workaround":"","needs_mouse":false}],
  [{"goal":"opens_at_last","key":"end","times":1},{"outcome":"same","note":"","workaround":"","needs_mouse":false}],
  [{"goal":"opens_at_match","key":{"letter":"n"},"times":1},{"outcome":"same","note":"","workaround":"","needs_mouse":false}],
  [{"goal":"next","key":"down","times":1},{"outcome":"same","note":"","workaround":"","needs_mouse":false}],
  [{"goal":"previous","key":"up","times":1},{"outcome":"same","note":"","workaround":"","needs_mouse":false}],
  [{"goal":"visits_all","key":"down","times":2},{"outcome":"same","note":"","workaround":"","needs_mouse":false}],
  [{"goal":"to_last","key":"end","times":1},{"outcome":"same","note":"","workaround":"","needs_mouse":false}],
  [{"goal":"to_first","key":"home","times":1},{"outcome":"same","note":"","workaround":"","needs_mouse":false}],
  [{"goal":"jumps","key":{"letter":"n"},"times":1},{"outcome":"same","note":"","workaround":"","needs_mouse":false}],
  [{"goal":"stops_at_end","key":"down","times":1},{"outcome":"same","note":"","workaround":"","needs_mouse":false}],
  [{"goal":"chooses","key":"enter","times":1},{"outcome":"lost_focus","note":"The list is removed while it has the focus.","workaround":"","needs_mouse":false}],
  [{"goal":"chooses","key":"space","times":1},{"outcome":"lost_focus","note":"The list is removed while it has the focus.","workaround":"","needs_mouse":false}],
  [{"goal":"reopens","key":"down","times":1},{"outcome":"same","note":"","workaround":"","needs_mouse":false}],
  [{"goal":"cancels","key":"escape","times":1},{"outcome":"wrong_list","note":"Only a click outside closes it.","workaround":"","needs_mouse":false}],
  [{"goal":"keeps_choice","key":"tab","times":1},{"outcome":"same","note":"","workaround":"","needs_mouse":false}]
]]],"began_as_example":true}
