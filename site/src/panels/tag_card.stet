// The card for a tagged snapper, which shows how it will weigh the shelters when it next chooses.
import ../dossier { Dossier }
import ../rules/nutrients { belly_capacity }

pub view TagCard(dossier: Dossier) {
  <section class="tag-card" aria-label="Tagged snapper">
    <h2>"Snapper {dossier.number}, {dossier.character}"</h2>
    <p>"{dossier.doing}, with {dossier.carrying} of {belly_capacity} units in its belly"</p>
    <dl>
      for opinion in dossier.opinions {
        <div class.home={opinion.is_home} class.forgotten={opinion.rating is none}>
          <dt>
            {opinion.name} if opinion.is_home { " (home)" }
          </dt>
          if opinion.remark() is some(remark) { <dd class="fond">{remark}</dd> }
          <dd>{opinion.figure()}</dd>
        </div>
      }
    </dl>
    <p>{dossier.forecast()}</p>
  </section>
}
