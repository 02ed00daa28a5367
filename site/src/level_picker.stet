// A button for each level, which shows how well it's been played.
import icons { Icon }
import ./levels
import ./records { Standing }
import ./saved
import ./session

table remark(standing: Standing) -> Str {
  :unsolved   => ""
  :solved     => ", solved"
  :within_par => ", solved within par"
}

pub view LevelPicker() {
  <nav class="levels" aria-label="Webs">
    for number, level in levels.all key number {
      standing = saved.records.standing(level)
      <button
        class="plain level {standing.name}"
        aria-label="{number + 1}. {level.title}{remark(standing)}"
        aria-current={session.source == :level(number)}
        data-tip={level.title}
        on.click={if session.source != :level(number) { session.open_level(number) }}
      >
        "{number + 1}"
        if standing != :unsolved {
          <span class="medal">
            <Icon name={if standing == :within_par { icons.star } else { icons.check }}/>
          </span>
        }
      </button>
    }
  </nav>
}
