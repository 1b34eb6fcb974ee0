// One case: its shaft as it is now, and below that, a tab for each way of looking at it.
import locale
import ../../src/cases
import ./family_panel { FamilyPanel }
import ./layout { Shell }
import ./shaft_view { ShaftView }

view CaseScreen(id: Text, edit piece: Size = 0) at "/cases/{id}" in Shell {
  live file = await Server.cases.file(id)

  // The address can name any number.
  live selected = if @piece < @file.bench.pieces.size { @piece } else { 0 }

  <title>{@file.details.title}</title>
  <main class="flow case">
    <header>
      <hgroup>
        <h1>{@file.details.title}</h1>
        <p>"For {@file.client} · opened {locale.moment_date(@file.opened_at)}"</p>
      </hgroup>
    </header>
    <ShaftView bench={@file.bench} selected={@selected} on.select={@piece = value}/>
    <FamilyPanel file={@file} selected={@selected} on.select={@piece = value}/>
  </main>
}
