// Lays the box along a ruler for each of a carrier's limits. The sizes are the carrier's own, after
// its rounding, since those are what it judges by.
import ./measuring { Limit, is_over, measure }
import ./parcel { Carton, Parcel }
import ./rate_card { GirthStyle, RateCard, SizeRule }
import ./units { Inches, dollars, inches, pounds }

type Tone = clear | fee | refused

pub view Rulers(card: RateCard, parcel: Parcel) {
  live measured = measure(card, parcel)

  <div class="rulers">
    <SizeRuler
      limit={:length}
      title="Length"
      size={@measured.box.length}
      pieces={[@measured.box.length]}
      rule={card.length}
    />
    <SizeRuler
      limit={:girth}
      title={card.girth_style.label}
      size={@measured.girth}
      pieces={unrolled(@measured.box, card.girth_style)}
      rule={card.girth}
    />
    <WeightRuler card={card} parcel={parcel}/>
  </div>
}

// Girth is drawn as the four faces that a tape would cross, laid flat.
fn unrolled(box: Carton, style: GirthStyle) -> List<Inches> {
  match style {
    :around => [box.width, box.height, box.width, box.height]
    :with_length => [box.length, box.width, box.height, box.width, box.height]
  }
}

view SizeRuler(limit: Limit, title: Str, size: Inches, pieces: [Inches], rule: SizeRule) {
  live has_fee = rule.fee > 0 and rule.fee_over < rule.limit

  (tone, margin) = judge(size, rule, @has_fee)

  <figure data-limit={limit} data-tone={tone}>
    <Caption title={title} figure={inches(size)} margin={margin}/>
    <Ruler
      pieces={pieces.map(piece => F64(piece))}
      fee_over={if @has_fee { F64(rule.fee_over) } else { none }}
      limit={F64(rule.limit)}
    />
    <p class="legend">
      if @has_fee {
        <span class="fee-key">"{dollars(rule.fee)} over {inches(rule.fee_over)}"</span>
      }
      <span class="limit-key">"Limit {inches(rule.limit)}"</span>
    </p>
  </figure>
}

// Says how far a size is from the line that matters most.
fn judge(size: Inches, rule: SizeRule, has_fee: Bool) -> (Tone, Text) {
  if size > rule.limit { return (:refused, "{inches(size - rule.limit)} over limit") }
  if not has_fee { return (:clear, "{inches(rule.limit - size)} to spare") }
  if size > rule.fee_over { return (:fee, "{inches(size - rule.fee_over)} into fee") }
  (:clear, "{inches(rule.fee_over - size)} to spare")
}

view WeightRuler(card: RateCard, parcel: Parcel) {
  live is_refused = is_over(card, parcel, :weight)
  live gap = pounds((card.max_weight - parcel.weight).abs())

  <figure data-limit="weight" data-tone={if @is_refused { Tone.refused } else { Tone.clear }}>
    <Caption
      title="Weight"
      figure={pounds(parcel.weight)}
      margin={if @is_refused { "{@gap} over limit" } else { "{@gap} to spare" }}
    />
    <Ruler pieces={[F64(parcel.weight)]} fee_over={none} limit={F64(card.max_weight)}/>
    <p class="legend"><span class="limit-key">"Limit {pounds(card.max_weight)}"</span></p>
  </figure>
}

view Caption(title: Str, figure: Str, margin: Str) {
  <figcaption>
    <span class="size">"{title} " <b>{figure}</b></span>
    <span class="margin">{margin}</span>
  </figcaption>
}

const ruler_width = 280.0

// The limit, or the box if that's longer, ends here, which leaves some of the red zone in sight.
const ruler_reach = 252.0

// The caption and the legend say in words all that this draws.
view Ruler(pieces: [F64], fee_over: F64?, limit: F64) {
  live scale = ruler_reach / max(limit, pieces.sum())

  <svg viewBox="0 0 {ruler_width} 26" aria-hidden="true">
    <rect class="free" width={ruler_width} height="26"/>
    if fee_over is some(from) {
      <rect class="fee-zone" x={from * @scale} width={(limit - from) * @scale} height="26"/>
    }
    <rect class="limit-zone" x={limit * @scale} width={ruler_width - limit * @scale} height="26"/>
    for i, piece in pieces key i {
      <rect
        class="piece"
        class.shaded={i % 2 == 1}
        x={pieces[..i].sum() * @scale}
        y="5"
        width={piece * @scale}
        height="16"
      />
    }
    if fee_over is some(from) {
      <line class="fee-line" x1={from * @scale} x2={from * @scale} y2="26"/>
    }
    <line class="limit-line" x1={limit * @scale} x2={limit * @scale} y2="26"/>
  </svg>
}
