// The list of who must learn what, and who must never hear it.
import icons { Icon }
import ../rules/cutlery { Rumor }
import ../rules/level { Fact }
import ./scene { Scene }
import ./token { InlineToken }

pub view Plan(scene: Scene) {
  live goals = scene.level.must_learn

  <section class="plan" aria-label="The plan">
    <header>
      <h3>"The plan"</h3>
      <span id="told">"{@goals.count(fact => scene.holds(fact))} of {@goals.size} told"</span>
    </header>
    for rumor in scene.level.rumors() {
      <article id="plan-{rumor.name}">
        <InlineToken rumor={rumor}/>
        <div>
          <h4>{rumor.title} " " <q>{rumor.wording}</q></h4>
          <div class="ears">
            <Names scene={scene} rumor={rumor} facts={@goals} is_ban={false}/>
            <Names scene={scene} rumor={rumor} facts={scene.level.must_never_hear} is_ban={true}/>
          </div>
        </div>
      </article>
    }
  </section>
}

view Names(scene: Scene, rumor: Rumor, facts: [Fact], is_ban: Bool) {
  live relevant = facts.filter(fact => fact.rumor == rumor)

  if not @relevant.is_empty() {
    <p class={if is_ban { "never" } else { "tell" }}>
      <span class="verb">
        if is_ban { "Never" } else { "Tell" }
      </span>
      for fact in @relevant key fact.utensil {
        is_lost = scene.out_of_reach.has(fact)
        <span class="name" class.heard={scene.holds(fact)} class.lost={is_lost}>
          if scene.holds(fact) {
            <Icon name={if is_ban { icons.triangle_alert } else { icons.check }}/>
          }
          if is_lost { <Icon name={icons.x}/> }
          <b>{fact.utensil.called}</b>
          if scene.holds(fact) { <span class="sr-only">" has heard"</span> }
          if is_lost { <span class="sr-only">" is out of reach"</span> }
        </span>
      }
    </p>
  }
}
