// The plan, as a paragraph. An open topic shows all its options, as a form does that says "delete
// as applicable", and a settled one shows just its choice.
import widgets/menus
import ./notes { note_on }
import ./options { Option, Topic, choice_for }
import ./planner

pub view Paragraph() {
  <div class="paragraph" role="group" aria-label="The plan">
    "We sell " <Blank topic={:venue} ending=","/>
    " catalogued " <Blank topic={:catalogue} ending=","/>
    " with " <Blank topic={:preview}/>
    " and " <Blank topic={:reserves} ending="."/>
    " Buyers " <Blank topic={:pickup} ending="."/>
    if planner.estate.house.has_piano {
      " The piano " <Blank topic={:piano} ending=","/> " and what’s left goes "
    } else {
      " What’s left goes "
    }
    <Blank topic={:leftovers} ending="."/>
  </div>
}

// `ending` is the punctuation that follows, which has to stay on the last phrase's line.
view Blank(topic: Topic, ending: Str = "") {
  <span class="blank topic-{topic.name}" role="group" aria-label={topic.label}>
    if choice_for(planner.choices, topic) is some(choice) {
      <span class="unbroken"><Settled choice={choice}/>{ending}</span>
    } else {
      offered = topic.options()
      for i, option in offered key i {
        is_last = i == offered.size - 1
        <span class="unbroken">
          <Offered option={option}/>
          if is_last { {ending} } else { <span class="stroke" aria-hidden="true">" /"</span> }
        </span>
        if not is_last { " " }
      }
    }
  </span>
}

view Offered(option: Option) {
  live is_struck = planner.marked.struck.has(option)

  <button
    class="plain phrase offered"
    class.struck={@is_struck}
    aria-description={if @is_struck { "Ruled out. Press to see why." } else { none }}
    data-tip={note_on(option)}
    data-tip-side="top"
    on.click={
      planner.touch(option)
      focus_if_chosen(option)
    }
  >
    {option.phrase()}
  </button>
}

pub fn focus_if_chosen(option: Option) {
  if planner.choices.has(option) { Window.focus("choice-{option.topic().name}") }
}

view Settled(choice: Option) {
  live topic = choice.topic()
  live is_clashing = planner.marked.clashes.has(choice)

  <menus.Select
    id="choice-{@topic.name}"
    class="plain phrase settled"
    class.clashing={@is_clashing}
    aria-description={if @is_clashing { "This choice clashes." } else { none }}
    popup_label={@topic.label}
  >
    view label() { {choice.phrase()} }
    for i, option in @topic.options() key i {
      <Alternative option={option} is_chosen={option == choice}/>
    }
    <menus.Option selected={false} on.click={reopen(@topic)}>"Leave this open"</menus.Option>
  </menus.Select>
}

view Alternative(option: Option, is_chosen: Bool) {
  live is_struck = planner.marked.struck.has(option)

  <menus.Option selected={is_chosen} on.click={planner.touch(option)}>
    <span class="alternative">
      <strong class.struck={@is_struck}>{option.phrase()}</strong>
      <small>
        if @is_struck { "Ruled out. Touch it to see why." } else { {note_on(option)} }
      </small>
    </span>
  </menus.Option>
}

fn reopen(topic: Topic) {
  planner.reopen(topic)
  Window.focus_match(".blank.topic-{topic.name} .phrase", 0)
}
