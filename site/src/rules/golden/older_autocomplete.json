{"nickname":"","place":"","answers":{"purpose":"sets_value","typing":"takes_typing","amount":"one","showing":"pops_up"},"name":"","item_lines":"Apple\nBanana\nCherry\nblueberry","observations":[["autocomplete",[
  [{"goal":"enters","key":"tab","times":1},{"outcome":"same","note":""}],
  [{"goal":"passes","key":"tab","times":1},{"outcome":"same","note":""}],
  [{"goal":"returns","key":"shift_tab","times":1},{"outcome":"same","note":""}],
  [{"goal":"backs_out","key":"shift_tab","times":1},{"outcome":"same","note":""}],
  [{"goal":"filters","key":{"letter":"c"},"times":1},{"outcome":"same","note":""}],
  [{"goal":"enters_list","key":"down","times":1},{"outcome":"same","note":""}],
  [{"goal":"closes","key":"escape","times":1},{"outcome":"same","note":""}],
  [{"goal":"clears","key":"escape","times":1},{"outcome":"same","note":""}],
  [{"goal":"leaves","key":"tab","times":1},{"outcome":"same","note":""}],
  [{"goal":"opens_at_first","key":"down","times":1},{"outcome":"same","note":""}],
  [{"goal":"opens_at_last","key":"up","times":1},{"outcome":"same","note":""}],
  [{"goal":"next","key":"down","times":1},{"outcome":"same","note":""}],
  [{"goal":"previous","key":"up","times":1},{"outcome":"same","note":""}],
  [{"goal":"visits_all","key":"down","times":2},{"outcome":"same","note":""}],
  [{"goal":"wraps_to_first","key":"down","times":1},{"outcome":"same","note":""}],
  [{"goal":"wraps_to_last","key":"up","times":1},{"outcome":"same","note":""}],
  [{"goal":"chooses","key":"enter","times":1},{"outcome":"same","note":""}],
  [{"goal":"cancels","key":"escape","times":1},{"outcome":"same","note":""}]
]]],"began_as_example":false}
