// The card for a tagged snapper, which shows how it weighs the shelters that it has seen.
import ../dossier { Dossier }
import ../rules/nutrients { belly_capacity }

pub view TagCard(dossier: Dossier) {
  <section class="tag-card" aria-label="Tagged snapper">
    <h2>"Snapper {dossier.number}, {dossier.character}"</h2>
    <p>"{dossier.doing}, with {dossier.carrying} of {belly_capacity} units in its belly"</p>
    <dl>
      for opinion in dossier.opinions {
        <div class.home={opinion.is_home}>
          <dt>
            {opinion.name} if opinion.is_home { " (home)" }
          </dt>
          <dd>"{opinion.rating}"</dd>
        </div>
      }
    </dl>
    <p>"It moves at dawn if another shelter leads by more than {dossier.loyalty}."</p>
  </section>
}
