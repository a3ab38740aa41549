// The screen for the permit's materials, and the products that they go into.
import ../shell { Shell }
import ./materials { Materials }
import ./products { Products }

view Catalog() at "/recipes" in Shell {
  <title>"Recipes · Drawdown"</title>
  <header>
    <hgroup>
      <h1>"Recipes"</h1>
      <p>"What's imported, and how much of it goes into one piece of each product."</p>
    </hgroup>
  </header>
  <Materials/>
  <Products/>
}
