// The towns, as a row of postage stamps that are colored in as they're solved.
import ../rules/levels { levels }
import ../rules/score { Stamp }
import ../state/game
import ../state/progress
import ../state/screen
import ../state/switching

table standing(stamp: Stamp) -> Str {
  :unsolved => ""
  :solved   => ", solved"
  :perfect  => ", solved at par"
}

pub view Stamps() {
  <nav aria-label="Towns">
    for index, level in levels key index {
      stamp = progress.stamp(level)
      <button
        class="stamp plain {stamp.name}"
        aria-label="Town {index + 1}: {level.name}{standing(stamp)}"
        aria-current={
          if game.source == :built_in(index) and screen.current == :town { "true" } else { "false" }
        }
        data-tip="{level.name}{standing(stamp)}"
        on.click={switching.open_level(:built_in(index))}
      >
        <span>"{index + 1}"</span>
      </button>
    }
  </nav>
}

// The stamp of a town from the workshop, which has no number.
pub view OwnStamp(stamp: Stamp) {
  <div class="stamp own {stamp.name}" role="img" aria-label="Stamp{standing(stamp)}">
    <span></span>
  </div>
}
