// One case: its shaft as it is now, and below that, a tab for each way of looking at it.
import icons { Icon }
import locale
import widgets/tabs
import ../../share/pieces { Cut }
import ../../src/cases { CaseFile }
import ./cut_dialog
import ./dialogs { Job, JobDialog }
import ./family_panel { FamilyPanel }
import ./layout { Shell }
import ./log_panel { LogPanel }
import ./plan_panel { PlanPanel }
import ./requests { RequestBanner }
import ./shaft_view { ShaftView }
import ./tests_panel { TestsPanel }

table Section | label: Str {
  tests       | "Tests"
  family      | "Family tree"
  log         | "Log"
}

view CaseScreen(
  id: Text,
  edit show: Section = :tests,
  edit piece: Size = 0,
) at "/cases/{id}" in Shell {
  live file = await Server.cases.file(id)
  var job: Job? = none

  // The address can name any number.
  live selected = if @piece < @file.bench.pieces.size { @piece } else { 0 }

  <title>{@file.details.title}</title>
  <main class="flow">
    <Heading file={@file} selected={@selected} on.start={@job = value}/>
    for request in @file.requests {
      <RequestBanner file={@file} test={request.test} on.start={@job = value}/>
    }
    <ShaftView
      bench={@file.bench}
      selected={if @show is :family { @selected } else { none }}
      on.select={(@show, @piece) = (:family, value)}
    />
    <tabs.Tabs
      id="sections"
      aria-label="Sections"
      items={Section.all}
      selected={@show}
      on.select={@show = value}
    >
      view label(section) { {section.label} }
    </tabs.Tabs>
    <tabs.Panel id="sections">
      match @show {
        :tests => <div class="panes">
          <TestsPanel file={@file} on.start={@job = value}/>
          <PlanPanel file={@file} on.start={@job = value}/>
        </div>
        :family => <FamilyPanel file={@file} selected={@selected} on.select={@piece = value}/>
        :log => <LogPanel file={@file}/>
      }
    </tabs.Panel>
  </main>
  if @job is some(job) {
    <JobDialog file={@file} job={job} on.close={@job = none}/>
  }
}

view Heading(file: CaseFile, selected: Size, on.start: Job) {
  <header>
    <hgroup>
      <h1>{file.details.title}</h1>
      <p>"For {file.client} · opened {locale.moment_date(file.opened_at)}"</p>
    </hgroup>
    if file.side is :lab {
      <button on.click={on.start(:cut(first_cut(file, selected)))}>
        <Icon name={icons.slice}/>
        "Cut a piece"
      </button>
      <button class="primary" on.click={on.start(:list_test)}>
        <Icon name={icons.plus}/>"List a test"
      </button>
    }
  </header>
}

// A cut starts from the piece that's selected, or else from the longest on the bench.
fn first_cut(file: CaseFile, selected: Size) -> Cut {
  bench = file.bench
  piece = bench.on_bench().max_by(it => (it == selected, bench.pieces[it].length))
  cut_dialog.halving(bench, piece else panic("a cut leaves two pieces"), file.details.saw)
}
