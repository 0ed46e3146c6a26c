// The pipeline's stages, each with how many tests it has dealt with.
import icons { Icon }
import ../rules/board { Board }
import ../rules/report { all_met }

pub view Stages(board: Board) {
  live checked = board.rows.filter_map(row => copy row.report.checked())
  live valid = @checked.count(it => all_met(it.general))
  live tidied = @checked.count(it => not it.fixes.is_empty())
  live has_samples = board.rows.any(row => row.fate == :placed(:samples))
  live to_renumber =
    board.rows.count(row => row.report.checked() is not none and not row.report.repairs.is_empty())

  <ol class="stages" aria-label="Pipeline">
    <Stage name="Parse" figure={@checked.size} note="of {board.rows.size} can be read">
      <Icon name={icons.scan_text}/>
    </Stage>
    <Stage name="Tidy" figure={@tidied} note="reformatted"><Icon name={icons.brush}/></Stage>
    if board.rules.layout.edges is not none and board.rules.may_renumber {
      <Stage name="Renumber" figure={@to_renumber} note="to approve">
        <Icon name={icons.list_ordered}/>
      </Stage>
    }
    <Stage name="Check" figure={@valid} note="within limits">
      <Icon name={icons.shield_check}/>
    </Stage>
    <Stage
      name="Sort"
      figure={board.count(:sorted)}
      note={if @has_samples { "in groups" } else { "in subtasks" }}
    >
      <Icon name={icons.layers}/>
    </Stage>
  </ol>
}

view Stage(name: Str, figure: Int, note: Str, children: view()) {
  <li>
    <span class="stage-name">children() {name}</span>
    <p><strong>"{figure}"</strong> " {note}"</p>
  </li>
}
