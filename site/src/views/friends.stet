// The balance that each friend would choose.
import icons { Icon }
import ../rules/contest { Friend, max_friends }
import ../rules/ranking
import ../state/handovers
import ../state/history { revise }
import ../state/library
import ../state/viewing
import ./double_press
import ./name_field { NameField }
import ./settlement { Outcome, Settlement }
import ./undo_buttons { UndoButtons }

pub view FriendsRoom() {
  live friends = library.current.friends
  var last_removal: double_press.Press? = none

  fn remove_friend(position: Size, event: PointerEvent) {
    is_repeat = @last_removal is some(last) and last.is_repeated_by(event, @friends.size)
    if not is_repeat { revise(:friends(:remove(position))) }
    @last_removal = double_press.Press(event, @friends.size)
  }

  fn add_friend() {
    revise(:friends(:add(viewing.intended)))
    Window.focus("friend-{@friends.size - 1}")
  }

  <div class="friends" tabindex="-1" on.focusin={history.end_step()}>
    <div class="row">
      <button disabled={@friends.size == max_friends} on.click={add_friend()}>
        <Icon name={icons.plus}/>"Add a friend"
      </button>
      <UndoButtons/>
    </div>
    <Outcome/>
    if @friends.is_empty() {
      <p class="hint">
        "Drag across the glass to the balance that a friend would choose, and then add them. With two or more friends, the gallery finds their compromise."
      </p>
    } else {
      <ol>
        for position, friend in @friends key position {
          <FriendRow
            position={position}
            friend={friend}
            on.remove={remove_friend(position, value)}
          />
        }
      </ol>
    }
    if @friends.size == 1 {
      <p class="hint">"Add another friend to find the compromise."</p>
    }
    if @friends.size == max_friends {
      <p class="hint">"A contest has room for {max_friends} friends."</p>
    }
    <Settlement/>
  </div>
}

view FriendRow(position: Size, friend: Friend, on.remove: PointerEvent) {
  show = library.current
  name = friend.label(position).plain
  favorites = ranking.favorites(library.field, friend.at)

  fn show_balance() {
    viewing.glide(friend.at)
    Window.scroll_into_view("glass")
  }

  <li class="friend">
    <span class="position" aria-hidden="true">"{position + 1}"</span>
    <NameField
      name={friend.name}
      handovers={handovers.of_row(position)}
      id="friend-{position}"
      class="name-field"
      aria-label="Name of friend {position + 1}"
      placeholder={name}
      on.rename={revise(:friends(:rename(position, value)))}
    />
    <p class="leaning">
      for quality in 0..3 {
        <span>
          "{show.quality(quality).isolated()} "
          <span class="percent">"{friend.at.weight(quality).exact()}%"</span>
        </span>
      }
      <span class="choice">
        if favorites.size == 1 { "Favorite: " } else { "Favorites: " }
        <span class="favorites">{show.isolated_names(favorites)}</span>
      </span>
    </p>
    <div class="row actions">
      <button class="small" aria-label="Show {name}" on.click={show_balance()}>"Show"</button>
      <button
        class="small"
        aria-label="Take this balance for {name}"
        on.click={revise(:friends(:move(position, viewing.intended)))}
      >
        "Take this balance"
      </button>
      <button class="ghost small" aria-label="Remove {name}" on.click={on.remove(event)}>
        "Remove"
      </button>
    </div>
  </li>
}
