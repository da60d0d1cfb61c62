// The table of a run's noises, with buttons for putting a mistake right.
import calls
import icons { Icon }
import locale
import extra/data_table
import widgets/dialog
import ../../src/reports { LoggedNoise }
import ../../src/sculptures { Summary }
import ./correction_form { CorrectionForm }
import ./labels { KindLabel }
import ./layout { IconButton }

pub view NoiseLog(sculpture: Summary, number: Int, log: List<LoggedNoise>) {
  live report_count = log.sum(logged => logged.heard.names.size)
  live columns = [
    data_table.column("heard.noise.turn", "Turn", width: 96),
    data_table.column("heard.noise.kind", "Noise"),
    data_table.column("names", "Heard by", cell_class: "wrap", has_data: false),
    data_table.actions_column("Corrections", width: 176),
  ]
  live table = data_table.table(
    log,
    logged => logged.heard.noise.describe(),
    @columns,
    default_sort: "-heard.noise.turn",
  )

  // This is a copy, so that the form stays open, and can say why, if its noise leaves the log.
  var correcting: LoggedNoise? = none

  <section id="log">
    <hgroup>
      <h2>"Noise log"</h2>
      <p>
        "{log.size.with_noun("noise", "noises")} from {@report_count.with_noun("report", "reports")}"
      </p>
    </hgroup>
    <data_table.Table
      table={@table}
      label="Noise log"
      empty="Nothing has been heard yet."
      cards={false}
    >
      view cell(logged, field) {
        match field {
          "heard.noise.turn" => "{logged.heard.noise.turn}"
          "heard.noise.kind" => <KindLabel kind={logged.heard.noise.kind}/>
          "names" => <Witnesses logged={logged}/>
          else => <Corrections
            sculpture={sculpture}
            number={number}
            logged={logged}
            on.correct={@correcting = logged}
          />
        }
      }
    </data_table.Table>
    if not log.is_empty() { <data_table.Footer table={@table}/> }
    if @correcting is some(logged) {
      <CorrectionForm
        sculpture={sculpture}
        number={number}
        logged={logged}
        on.close={@correcting = none}
      />
    }
  </section>
}

view Witnesses(logged: LoggedNoise) {
  "{locale.list(logged.heard.names)} "
  if logged.is_late { <span class="badge warning">"Late"</span> }
}

view Corrections(sculpture: Summary, number: Int, logged: LoggedNoise, on.correct) {
  live noise = logged.heard.noise
  live decision = calls.deciding_on(logged.heard)

  <div class="corrections">
    if logged.is_mine or sculpture.my_role == :sculptor {
      <button class="small" aria-label="Correct the {@noise.describe()}" on.click={on.correct()}>
        "Correct"
      </button>
    }
    if logged.is_mine {
      <IconButton
        label="Take back my {@noise.describe()}"
        on.click={await Server.reports.take_back(sculpture.id, number, @noise)}
      >
        <Icon name={icons.undo_2}/>
      </IconButton>
    }
    if sculpture.my_role == :sculptor {
      <IconButton
        label="Strike the {@noise.describe()}"
        on.click={
          (title, detail) = ("Strike the {@noise.describe()}?", "Everyone's reports of it will go.")
          if await dialog.confirm(title, detail, accept: "Strike it", is_destructive: true) {
            await Server.reports.strike(sculpture.id, number, @decision.seen)
          }
        }
      >
        <Icon name={icons.trash_2}/>
      </IconButton>
    }
  </div>
}
