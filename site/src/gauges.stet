// The card that shows what he's carrying.
import icons { Icon }
import ./rules/tally { Tally }

pub view Gauges(tally: Tally) {
  <section class="panel gauges" aria-label="His coat">
    <Meter label="Snow load" icon={icons.snowflake} percent={tally.load}/>
    <ul class="parts">
      for (part, load) in tally.loads key part {
        <li class.snowiest={tally.snowiest == part}>
          <span>{part.label}</span>
          <span class="bar"><span style.width="{load}%"></span></span>
          <span class="number">"{load}%"</span>
        </li>
      }
    </ul>
    <p class="first">
      if tally.snowiest is some(part) {
        "Most snow: " <b>{part.label}</b>
      } else {
        "No snow to shake"
      }
    </p>
    <p class="counts">
      <span class="locks">
        <Icon name={icons.droplet}/>{tally.locks.with_noun("lock", "locks")}
      </span>
      <span class="icicles">
        <Icon name={icons.sparkle}/>{tally.icicles.with_noun("icicle", "icicles")}
      </span>
    </p>
  </section>
}

pub view Meter(label: Str, icon: icons.Drawing, percent: Int) {
  <div class="meter" role="progressbar" aria-label={label} aria-valuenow={percent}>
    <Icon name={icon}/>
    <span>{label}</span>
    <span class="number">"{percent}%"</span>
    <span class="bar"><span style.width="{percent}%"></span></span>
  </div>
}
