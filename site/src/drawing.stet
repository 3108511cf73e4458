// The screen on which the draft is drawn.
import browser
import icons { Icon }
import ./address
import ./double_press { Zone }
import ./drafting
import ./easel { Easel }
import ./help { DepthKey }
import ./panel { ToolRow }
import ./play
import ./rules/draft { Draft }
import ./rules/field { Field }
import ./sharing { ShareButton }
import ./stage { Stage }
import ./strokes
import ./typing
import ./words {
  Sentence, describe_ground, describe_refused_field, describe_refused_squares, describe_sharing,
  field_title, tool_title,
}

pub view Drawing() {
  <main class="game" data-zone={Zone.drawing.name}>
    <div class="essentials">
      <Particulars/>
      <Stage><Easel/></Stage>
      <Edits/>
      <Guide/>
    </div>
    <NextSteps/>
    <DepthKey/>
  </main>
}

view Particulars() {
  // A field gets no blur if it's removed while it's being typed in, as by Back.
  <section class="particulars" on.mount={typing.stop()}>
    <h2>"Draw a reef"</h2>
    for field in Field.all { <DraftField field={field}/> }
  </section>
}

view DraftField(field: Field) {
  // The selection is gone by the time that the field has its new text, so it's noted just before.
  var replaces_all = false

  // An input method selects what it's composing at each key, so only its start counts.
  fn watch_selection(input: HTMLInputElement) {
    input.on_compositionstart(_ => @replaces_all = is_all_selected(input))
    input.on_beforeinput(event => if not event.is_composing {
      @replaces_all = is_all_selected(input)
    })
  }

  <label>
    <span>{field_title(field)}</span>
    <input
      dir="auto"
      autocomplete="off"
      inputmode={if field == :name { "text" } else { "numeric" }}
      aria-invalid={typing.is_invalid(field)}
      value={typing.text_in(field)}
      on.mount={watch_selection(element)}
      on.input={
        typing.type_in(field, value, @replaces_all)
        @replaces_all = false
      }
      on.keydown.enter={typing.stop()}
      on.blur={typing.stop()}
    />
  </label>
}

fn is_all_selected(input: HTMLInputElement) -> Bool {
  input.value != ""
    and input.selection_start == 0
    and input.selection_end == input.value.utf16_size()
}

view Edits() {
  <ToolRow data-zone={Zone.editing.name}>
    <EditButton disabled={not drafting.can_undo} on.press={drafting.take_back()}>
      <Icon name={icons.undo_2}/>"Undo"
    </EditButton>
    <EditButton disabled={not drafting.can_redo} on.press={drafting.redo()}>
      <Icon name={icons.redo_2}/>"Redo"
    </EditButton>
    <EditButton on.press={drafting.replace_with(Draft())}>
      <Icon name={icons.eraser}/>"Clear"
    </EditButton>
    <EditButton
      aria-label="Copy in {play.chart.name}"
      title="Copy in {play.chart.name}"
      on.press={drafting.replace_with(Draft.copy_of(play.chart))}
    >
      <Icon name={icons.copy_plus}/>"Copy in"
    </EditButton>
  </ToolRow>
}

view EditButton(children: view(), on.press, ...button) {
  <button on.click={if not double_press.is_blind(event) { on.press() }} ...>
    children()
  </button>
}

view Guide() {
  <section class="guide">
    <header>
      <h3>{tool_title(strokes.tool)}</h3>
      <small>{describe_ground(easel.cursor, drafting.draft.design.squares[easel.cursor])}</small>
    </header>
    <p role="status">
      if typing.refused_field is some(field) {
        Sentence { opening, name, ending } = describe_refused_field(field, drafting.draft)
        <strong>
          {opening}
          if name is some(quoted) { <bdi>{quoted}</bdi> }
          {ending}
        </strong>
      } else if strokes.refusals.is_empty() {
        "Pick a tool, and then press a square or drag across several."
      } else {
        <strong>{describe_refused_squares(strokes.refusals)}</strong>
      }
    </p>
  </section>
}

view NextSteps() {
  <section class="next-steps">
    <button class="primary" on.click={address.go_to(:trial)}>
      <Icon name={icons.play}/>"Try it"
    </button>
    <ShareButton/>
    <p role="status">{describe_sharing(sharing.readiness)}</p>
    <small>"“Copy in” replaces your draft with " <bdi>{play.chart.name}</bdi>"."</small>
  </section>
}
