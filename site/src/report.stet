// The morning's report, which lies over the sunlit orchard.
import widgets/tabs
import ./maps { Maps }
import ./rules/harvest { Harvest }

table Sheet | title: Str {
  maps      | "Maps"
  orchard   | "The orchard"
}

pub view Report(harvest: Harvest) {
  var sheet = Sheet.maps
  var chosen = harvest.coldest_tree()

  <section class="report" class.clear={@sheet == :orchard} aria-label="The harvest report">
    <tabs.Tabs
      id="report"
      aria-label="Report"
      items={Sheet.all}
      selected={@sheet}
      on.select={@sheet = value}
    >
      view label(item) { {item.title} }
    </tabs.Tabs>
    <tabs.Panel id="report">
      if @sheet == :maps { <Maps harvest={harvest} chosen={edit @chosen}/> }
    </tabs.Panel>
  </section>
}
