// The column beside the map. The totals stay in sight on every tab, to show what a change does.
import widgets/tabs
import ./entrances_panel { EntrancesPanel }
import ./outlook { problem_count }
import ./plan_panel { PlanPanel }
import ./project
import ./report
import ./period_panel { PeriodPanel }
import ./settings_panel { SettingsPanel }

pub table Topic | label: Str {
  plan          | "Plan"
  periods       | "Busy periods"
  entrances     | "Entrances"
  settings      | "Settings"
}

pub var topic = Topic.plan

pub view SidePanel() {
  live problems = report.problems(project.complex, project.plan)
  live period_problems = problem_count(project.outlooks)

  <aside class="side-panel">
    <Totals/>
    if report.kept_note(project.complex, project.plan) is some(note) {
      <p class="kept-note">{note}</p>
    }
    <tabs.Tabs
      id="topics"
      aria-label="Topics"
      items={Topic.all}
      selected={@topic}
      on.select={@topic = value}
    >
      view label(tab) {
        {tab.label}
        count = match tab {
          :plan => @problems.size
          :periods => @period_problems
          else => 0
        }
        if count > 0 {
          " "
          <span class="badge danger" aria-label={count.with_noun("problem")}>"{count}"</span>
        }
      }
    </tabs.Tabs>
    <tabs.Panel id="topics" class="panel" key={@topic}>
      match @topic {
        :plan => <PlanPanel problems={@problems}/>
        :periods => <PeriodPanel/>
        :entrances => <EntrancesPanel/>
        :settings => <SettingsPanel/>
      }
    </tabs.Panel>
  </aside>
}

view Totals() {
  live totals = report.totals(project.complex, project.plan)

  <dl class="totals">
    <div><dt>"Sites"</dt><dd>"{project.plan.sites.size}"</dd></div>
    <div><dt>"Bins"</dt><dd>"{@totals.bins}"</dd></div>
    <div><dt>"Average walk"</dt><dd>{walk_text(@totals.average_walk)}</dd></div>
    <div><dt>"Longest walk"</dt><dd>{walk_text(@totals.longest_walk)}</dd></div>
  </dl>
}

fn walk_text(meters: Int?) -> Text { meters.map(it => "{it} m") else "–" }
