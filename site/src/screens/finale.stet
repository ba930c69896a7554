// The end of a tour: each leg's figures, and the whole snowball.
import ../tour { Leg, Tour }
import ../wording { seconds }
import ./chart { Snowball }

pub view Finale(tour: Tour) {
  <div class="legs">
    <table aria-label="The legs">
      <thead>
        <tr>
          for heading in ["Leg", "Time", "Prize tiles", "Banked"] { <th scope="col">{heading}</th> }
        </tr>
      </thead>
      <tbody>
        for leg in Leg.all {
          race = tour.finishes[Int(leg)].race
          <tr>
            <td>"{leg.number}"</td>
            <td>{seconds(race.ticks)}</td>
            <td>"{leg.prize_tiles(race)} {leg.prize.name}"</td>
            <td>{seconds(leg.banked(race))}</td>
          </tr>
        }
      </tbody>
    </table>
  </div>
  <h2>"The whole snowball"</h2>
  <Snowball tour={tour}/>
  <h2>"Leg 3, on road {Leg.third.road(tour.number)}"</h2>
}
