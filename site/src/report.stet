// The morning's report, which lies over the sunlit orchard.
import widgets/tabs
import ./diary { Diary }
import ./game
import ./ledger { Ledger }
import ./maps { Maps }
import ./rules/harvest { coldest_tree, survey }
import ./rules/weather { Growth }

table Sheet | title: Str {
  maps      | "Maps"
  ledger    | "Every tree"
  orchard   | "The orchard"
}

pub view Report() {
  var sheet = Sheet.maps
  var chosen = coldest_tree(survey(game.night, game.night))

  // This is the place in the spring of the night whose cold is shown. Tonight comes last.
  var shown = game.earlier.size
  live night = game.earlier.get(@shown) else game.night
  live alone = game.earlier_alone.get(@shown) else game.left_alone
  live crops = survey(game.night, @night)

  <section
    class="report"
    class.clear={@sheet == :orchard}
    aria-label={if game.peaches is none { "The night's report" } else { "The harvest report" }}
  >
    <header>
      <tabs.Tabs
        id="report"
        aria-label="Report"
        items={Sheet.all}
        selected={@sheet}
        on.select={@sheet = value}
      >
        view label(item) { {item.title} }
      </tabs.Tabs>
      if game.night.growth == Growth.petal_fall and @sheet != :orchard {
        <div
          id="shown-night"
          class="segmented"
          role="group"
          aria-label="Which night's cold to show"
        >
          for i, growth in Growth.all key i {
            <button aria-pressed={i == @shown} on.click={@shown = i}>{growth.title}</button>
          }
        </div>
      }
    </header>
    <tabs.Panel id="report">
      if @sheet == :maps {
        <Maps crops={@crops} night={@night} chosen={edit @chosen}/>
        <Diary crops={@crops} night={@night} alone={@alone} chosen={edit @chosen}/>
      } else if @sheet == :ledger {
        <Ledger crops={@crops}/>
      }
    </tabs.Panel>
  </section>
}
