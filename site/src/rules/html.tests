test "a label can't turn into markup" {
  control = Control { pattern: :links, name: "R&D", items: ["<b>", "Labs"] }
  expect html_of(control, control.start()) == """
    <button id="control" type="button" aria-expanded="false"
        aria-controls="list">
      R&amp;D
    </button>
    <div id="list" role="group" aria-labelledby="control"
        hidden>
      <a id="item-0" href="…">&lt;b&gt;</a>
      <a id="item-1" href="…">Labs</a>
    </div>
    """
}
