// One case: its shaft as it is now, and below that, a tab for each way of looking at it.
import widgets/tabs
import ../../src/cases { CaseFile }
import ./case_heading { Heading }
import ./dialogs { Job, JobDialog }
import ./family_panel { FamilyPanel }
import ./layout { Shell }
import ./log_panel { LogPanel }
import ./plan_panel { PlanPanel }
import ./report_panel { ReportPanel }
import ./requests { RequestBanner }
import ./shaft_view { ShaftView }
import ./tests_panel { TestsPanel }

table Section | label: Str {
  tests       | "Tests"
  family      | "Family tree"
  report      | "Report"
  log         | "Log"
}

view CaseScreen(
  id: Text,
  edit show: Section? = none,
  edit piece: Size = 0,
) at "/cases/{id}" in Shell {
  live file = await Server.cases.file(id)
  live section = @show else if @file.conclusion is none { Section.tests } else { Section.report }
  var job: Job? = none

  // The address can name any number.
  live selected = if @piece < @file.bench.pieces.size { @piece } else { 0 }

  <title>{@file.details.title}</title>
  <main class="flow">
    <Heading file={@file} selected={@selected} on.start={@job = value}/>
    for request in @file.requests {
      <RequestBanner file={@file} test={request.test} on.start={@job = value}/>
    }
    <ShaftView
      bench={@file.bench}
      selected={if @section is :family { @selected } else { none }}
      on.select={(@show, @piece) = (Section.family, value)}
    />
    <tabs.Tabs
      id="sections"
      aria-label="Sections"
      items={Section.all}
      selected={@section}
      on.select={@show = value}
    >
      view label(tab) { {tab.label} }
    </tabs.Tabs>
    <tabs.Panel id="sections">
      match @section {
        :tests => <div class="panes">
          <TestsPanel file={@file} on.start={@job = value}/>
          <PlanPanel file={@file} on.start={@job = value}/>
        </div>
        :family => <FamilyPanel file={@file} selected={@selected} on.select={@piece = value}/>
        :report => <ReportPanel file={@file}/>
        :log => <LogPanel file={@file}/>
      }
    </tabs.Panel>
  </main>
  if @job is some(job) {
    <JobDialog file={@file} job={job} on.close={@job = none}/>
  }
}
