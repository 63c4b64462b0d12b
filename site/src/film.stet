// The four stages as a strip of film, in which the same cat gets closer to being finished.
import ../../share/stages { Stage }

pub view Film(children: view(), ...ol) {<ol class="film" aria-label="Stages" ...>children()</ol>}

pub view Frame(stage: Stage, children: view(), ...li) {
  <li class="frame" ...>
    <StageArt stage={stage}/>
    <strong>{stage.title}</strong>
    children()
  </li>
}

// Names the stage at which an option is settled.
pub view StageTag(stage: Stage, ...span) {
  <span class="stage-tag stage-{stage.name}" title="Settled at this stage" ...>{stage.title}</span>
}

pub view StageArt(stage: Stage) {
  <svg class="art art-{stage.name}" viewBox="0 0 160 100" aria-hidden="true">
    match stage {
      :sketch => {
        <circle cx="80" cy="58" r="27"/>
        <ellipse cx="81" cy="60" rx="31" ry="24" transform="rotate(-8 81 60)"/>
        <path d="M80 22Q76 58 81 92M44 57Q80 65 117 56M55 47L57 20L76 34M85 33L104 19L106 48"/>
        <path d="M18 86L146 84M30 90L128 89M108 72Q132 72 126 48"/>
      }
      :motion => {
        <path class="arc" d="M22 80Q80 -22 138 80"/>
        <g opacity="0.3" transform="translate(-26 43) scale(0.68 0.5)"><Cat/></g>
        <g transform="translate(28 0) scale(0.65 0.72)"><Cat/></g>
        <g opacity="0.5" transform="translate(84 34) scale(0.55 0.6)"><Cat/></g>
        <path d="M10 86H150"/>
      }
      :lines => {
        <Cat/>
        <path d="M28 85H132"/>
      }
      :color => {
        <circle class="sun" cx="134" cy="22" r="11"/>
        <path class="grass" d="M-160 92Q80 66 320 92V100H-160Z"/>
        <g class="hop"><Cat/></g>
      }
    }
  </svg>
}

view Cat() {
  <path class="tail" d="M107 74Q129 74 124 52"/>
  <path
    class="fur"
    d="M55 46L57 24L72 35Q80 33 88 35L103 24L105 46Q110 53 110 62Q110 85 80 85Q50 85 50 62Q50 53 55 46Z"
  />
  <path d="M68 55V59M92 55V59M73 66Q76.5 70 80 66Q83.5 70 87 66"/>
}
