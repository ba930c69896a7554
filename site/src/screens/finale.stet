// The end of a tour: each leg's figures, and the whole snowball.
import fields
import extra/data_table
import ../tour { Leg, Tour }
import ../wording { seconds }
import ./chart { Snowball }

data Figures { leg: Text, time: Text, prize: Text, banked: Text }
Figures is fields.Fields

fn figures_of(tour: Tour) -> List<Figures> {
  Leg.all.map(leg => {
    race = tour.finishes[Int(leg)].race
    Figures {
      leg: "{leg.number}",
      time: seconds(race.ticks),
      prize: "{leg.prize_tiles(race)} {leg.prize.name}",
      banked: seconds(leg.banked(race)),
    }
  })
}

pub view Finale(tour: Tour) {
  live columns = [
    data_table.column("leg", "Leg", sortable: false),
    data_table.column("time", "Time", sortable: false, numeric: true),
    data_table.column("prize", "Prize tiles", sortable: false, numeric: true),
    data_table.column("banked", "Banked", sortable: false, numeric: true),
  ]
  live legs = data_table.table(figures_of(tour), row => row.leg, @columns, is_paged: false)

  <div class="legs"><data_table.Table table={@legs} label="The legs" cards={false}/></div>
  <h2>"The whole snowball"</h2>
  <Snowball tour={tour}/>
  <h2>"Leg 3, on road {Leg.third.road(tour.number)}"</h2>
}
