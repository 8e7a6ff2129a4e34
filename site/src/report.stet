// The morning's report, which lies over the sunlit orchard.
import widgets/tabs
import ./diary { Diary }
import ./game
import ./ledger { Ledger }
import ./maps { Maps }
import ./rules/harvest { coldest_tree, survey }
import ./rules/weather { Growth }

table Sheet | title: Str {
  maps      | "Maps"
  ledger    | "Every tree"
  orchard   | "The orchard"
}

pub view Report() {
  var sheet = Sheet.maps
  var chosen = coldest_tree(survey(game.night, game.night))

  // This is the place in the season of the night whose cold is shown.
  var place = game.season.nights.size - 1
  live shown = game.season.nights[@place]
  live crops = survey(game.night, @shown.played)

  <section
    class="report"
    class.clear={@sheet == :orchard}
    aria-label={if game.has_harvest { "The harvest report" } else { "The night's report" }}
  >
    <header>
      <tabs.Tabs
        id="report"
        aria-label="Report"
        items={Sheet.all}
        selected={@sheet}
        on.select={@sheet = value}
      >
        view label(item) { {item.title} }
      </tabs.Tabs>
      if game.night.growth == Growth.petal_fall and @sheet != :orchard {
        <div
          id="shown-night"
          class="segmented"
          role="group"
          aria-label="Which night's cold to show"
        >
          for i, growth in Growth.all key i {
            <button aria-pressed={i == @place} on.click={@place = i}>{growth.title}</button>
          }
        </div>
      }
    </header>
    <tabs.Panel id="report">
      if @sheet == :maps {
        <Maps crops={@crops} night={@shown.played} chosen={edit @chosen}/>
        <Diary crops={@crops} shown={@shown} chosen={edit @chosen}/>
      } else if @sheet == :ledger {
        <Ledger crops={@crops}/>
      }
    </tabs.Panel>
  </section>
}
