// What the figures rest on, for someone who has to explain or defend them.

pub view Method() {
  <section class="panel">
    <h2>"How it's worked out"</h2>
    <div class="points">
      <Point title="The house">
        "It's one store of heat at one temperature, which leaks in proportion to the gap with "
        "outdoors. Sun, wind, people and appliances are left out. The weather changes evenly between "
        "the three temperatures that you give."
      </Point>
      <Point title="The heaters">
        "Each minute has exactly one mode. The pump goes first and gives just what's needed, up to "
        "its limit. Its output and COP follow a straight line through its two ratings, which should "
        "include defrosting, and are never better beyond them."
      </Point>
      <Point title="A fair comparison">
        "Every plan runs from bedtime until three hours after wake-up. Two are compared only if both "
        "begin and end at exactly the wake-up temperature, so borrowed warmth is never a saving."
      </Point>
      <Point title="The bill">
        "Each minute's electricity is charged at that minute's price, and the total is rounded once. "
        "A price change holds from its own minute until the next. Prices follow the clock, so a change "
        "at or before bedtime sets the opening price, and one at or after the night's end does nothing."
      </Point>
      <Point title="The recommendation">
        "Every night setting is tried with every start, minute by minute from bedtime to wake-up. Of "
        "the plans that are warm at wake-up and end level, the lowest cost before rounding wins. A tie "
        "goes to the warmer setting, and then the later start. If the winner doesn't save a cent, the "
        "advice is to leave it. A late plan is never recommended."
      </Point>
      <Point title="The latest start">
        "It's the last minute from which a setting is still warm at wake-up. An earlier start can cost "
        "less, if it warms up before the price rises, before the pump stops, or before the room is "
        "cold enough to call the backup."
      </Point>
      <Point title="Starts on the quarter hour">
        "With “Start on a quarter hour” ticked, each start goes to the nearest quarter hour, and every "
        "figure is for that start. If the nearest would wake up cold, or another beats it as the "
        "cheapest, the page gives the latest or the cheapest quarter hour that's warm in time. A start "
        "that you pinned always goes to the nearest. The night is still followed minute by minute."
      </Point>
    </div>
  </section>
}

view Point(title: Str, children: view()) {
  <div><h3>{title}</h3><p class="muted">children()</p></div>
}
