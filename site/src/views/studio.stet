// Where a contest is edited. Each change is saved, and shows in the window, as it's made.
import icons { Icon }
import widgets/menus
import ../portraits/portrait { Portrait }
import ../rules/contest { Contestant, Subject }
import ../rules/ranking
import ../rules/slider { Thumb }
import ../state/history { revise }
import ../state/library
import ./name_field { NameField }
import ./range_field { RangeField }
import ./undo_buttons { UndoButtons }

pub view Studio() {
  live is_full = library.current.contestants.size == contest.max_contestants

  fn add_contestant() {
    revise(:add)
    if library.current.contestants.last() is some(added) { Window.focus("name-{added.glass.name}") }
  }

  <div class="studio" on.focusin={history.end_step()}>
    <Settings/>
    <ul class="easels" tabindex="-1">
      for sitter in library.current.contestants { <Easel sitter={sitter}/> }
    </ul>
    <div class="row">
      <button disabled={@is_full} on.click={add_contestant()}>
        <Icon name={icons.plus}/>"Add a contestant"
      </button>
      if @is_full {
        <span class="muted">"The wall has room for {contest.max_contestants}."</span>
      }
      <UndoButtons/>
    </div>
  </div>
}

view Settings() {
  show = library.current

  <div class="settings">
    <label class="title">
      "Title"
      <NameField
        name={show.title}
        id="title"
        placeholder="What are you arguing about?"
        on.rename={revise(:retitle(value))}
      />
    </label>
    <label>
      "Pictures"
      <select value={show.subject} on.change={revise(:set_subject(value))}>
        for subject in Subject.all { <option value={subject.name}>{subject.label}</option> }
      </select>
    </label>
    for quality, ordinal in ["First", "Second", "Third"] key quality {
      <label>
        "{ordinal} quality"
        <NameField
          name={show.qualities[quality]}
          placeholder={show.quality(quality).plain}
          on.rename={revise(:rename_quality(quality, value))}
        />
      </label>
    }
  </div>
}

view Easel(sitter: Contestant) {
  <li class="easel" style.border-top-color={sitter.glass.color}>
    <LikenessPicker sitter={sitter}/>
    <NameField
      name={sitter.name}
      id="name-{sitter.glass.name}"
      aria-label="Name of contestant {Int(sitter.glass) + 1}"
      placeholder={sitter.label().plain}
      on.rename={revise(:rename(sitter.glass, value))}
    />
    <button
      class="ghost icon small"
      aria-label="Remove {sitter.label().plain}"
      disabled={library.current.contestants.size == 1}
      on.click={revise(:remove(sitter.glass))}
    >
      <Icon name={icons.trash_2}/>
    </button>
    <div class="marks">
      for quality in 0..3 {
        <span class="quality" dir="auto">{library.current.quality(quality).plain}</span>
        <RangeField
          thumb={Thumb { stop: sitter.marks[quality], top: ranking.top_mark }}
          aria-label="{library.current.quality(quality).plain} of {sitter.label().plain}"
          on.pick={revise(:set_mark(sitter.glass, quality, value))}
        />
        <span class="mark">"{sitter.marks[quality]}"</span>
      }
    </div>
  </li>
}

view LikenessPicker(sitter: Contestant) {
  live subject = library.current.subject

  <menus.Select class="picker" aria-label="Picture of {sitter.label().plain}">
    view label() { <Portrait subject={@subject} sitter={sitter}/> }
    <div class="likenesses">
      for likeness in 0..contest.likeness_count {
        <menus.Option
          aria-label={portrait.painting(@subject, likeness).title}
          selected={likeness == sitter.likeness}
          on.click={revise(:repaint(sitter.glass, likeness))}
        >
          <Portrait subject={@subject} sitter={Contestant { ..sitter, likeness }}/>
        </menus.Option>
      }
    </div>
  </menus.Select>
}
