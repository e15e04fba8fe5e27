figure {
  display: flex;
  flex-direction: column;
  margin: 0;
  overflow: hidden;
  border: 1px solid var(--line);
  border-radius: 14px;
  background: var(--panel);
}

.ground { display: grid; flex: 1; place-items: center; overflow: hidden; background: var(--ground) }
svg { display: block; width: 100%; max-width: none; overflow: visible }
.tall svg { max-width: 380px }
text { text-anchor: middle }

.tent, .idle { --tent: light-dark(#fff, #cfc8bb) }
.fed { --tent: #4aa673 }
.coming { --tent: #f4bd4a }
.hungry { --tent: #d63c34 }
.canvas { fill: var(--tent); stroke: #5b4c3c; stroke-linejoin: round; transition: fill 0.5s }
.door { fill: #3d3126aa }

.sign {
  width: fit-content;
  min-width: min(172px, 100%);
  margin: 0 auto;
  padding: 3px 2px;
  border: 1px solid var(--line);
  border-radius: 9px;
  background: var(--panel);
  line-height: 1.2;
  overflow-wrap: anywhere;
  text-align: center;
}

.name { font-size: 15px; font-weight: 700 }
.name.long { font-size: 13px }
.state { color: var(--muted-foreground); font-size: 12.5px }
.late .state { color: var(--bad); font-weight: 700 }

.vehicle { transition: translate 0.4s linear }
.vehicle circle { fill: #33291f; stroke: #d9d0c0 }
.cab { fill: light-dark(#5b4c3c, #a3927d) }
.box { fill: color-mix(in srgb, var(--food) 55%, white); stroke: #5b4c3c }
.van text { fill: #2a201a; font-size: 12px; font-weight: 700 }
.tank { fill: var(--good) }
.tank-water { fill: var(--water) }
.tank-gas { fill: var(--caution) }

figcaption {
  display: flex;
  flex-wrap: wrap;
  gap: 2px 14px;
  margin: 0;
  padding: 7px 14px;
  color: var(--muted-foreground);
  font-size: 0.8rem;
}

.legend::before {
  display: inline-block;
  width: 10px;
  height: 10px;
  margin-right: 5px;
  border: 1px solid #5b4c3c;
  border-radius: 3px;
  background: var(--tent);
  content: "";
}
