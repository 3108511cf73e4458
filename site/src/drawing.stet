// The screen on which the draft is drawn.
import icons { Icon }
import ./drafting
import ./easel { Easel }
import ./help { DepthKey }
import ./panel { ToolRow }
import ./stage { Stage }
import ./words { describe_ground, describe_refusals, tool_title }

pub view Drawing() {
  <main class="game">
    <section class="particulars">
      <h2>"Draw a reef"</h2>
    </section>
    <Stage><Easel/></Stage>
    <Edits/>
    <Guide/>
    <DepthKey/>
  </main>
}

view Edits() {
  <ToolRow>
    <button disabled={not drafting.can_undo} on.click={drafting.take_back()}>
      <Icon name={icons.undo_2}/>"Undo"
    </button>
    <button disabled={not drafting.can_redo} on.click={drafting.redo()}>
      <Icon name={icons.redo_2}/>"Redo"
    </button>
  </ToolRow>
}

view Guide() {
  <section class="guide">
    <header>
      <h3>{tool_title(drafting.tool)}</h3>
      <small>{describe_ground(easel.cursor, drafting.draft.design.squares[easel.cursor])}</small>
    </header>
    <p role="status">
      if drafting.refusals.is_empty() {
        "Pick a tool, and then press a square or drag across several."
      } else {
        <strong>{describe_refusals(drafting.refusals)}</strong>
      }
    </p>
  </section>
}
