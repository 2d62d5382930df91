// The looks that a card's plant can give with the pollen on the brush.
import ../game
import ../rules/looks
import ../rules/petals { Bloom }
import ./flower { Flower }

pub view ForecastStrip(forecast: [Bloom]) {
  <span class="forecast">
    for look in forecast key looks.label(look, :daylight) {
      <span class="look" class.wanted={game.still_wanted.has(look)}>
        <Flower bloom={look} light={:daylight}/>
        {looks.label(look, :daylight)}
      </span>
    }
    if forecast.is_empty() { <span class="unknown">"Not known yet"</span> }
  </span>
}

pub fn forecast_in_words(forecast: [Bloom]) -> Text {
  if forecast.is_empty() { return "Forecast: Not known yet" }
  names = forecast.map(look => {
    if game.still_wanted.has(look) {
      "{looks.label(look, :daylight)} (still wanted)"
    } else {
      looks.label(look, :daylight)
    }
  })

  "Forecast: {names.join(", ")}"
}
