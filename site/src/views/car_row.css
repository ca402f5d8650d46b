.car { height: 23px; border-radius: 5px }
.car.ours { height: 34px }

.name {
  margin-right: 8px;
  padding-left: 8px;
  border-left: 3px solid var(--team);
  color: var(--muted-foreground);
  font-size: 12px;
  line-height: 15px;
}

.ours .name { color: var(--foreground); font-size: 14px; font-weight: 700; line-height: 22px }

.lane { position: relative; height: 100% }
.stints { position: absolute; inset: 0 }

.stint {
  position: absolute;
  inset-block: 3px;
  display: flex;
  align-items: center;
  justify-content: center;
  overflow: hidden;
  container-type: inline-size;
  border-radius: 4px;
  background: linear-gradient(
    to right,
    color-mix(in srgb, var(--compound), #3a3f47 var(--worn-from)),
    color-mix(in srgb, var(--compound), #3a3f47 var(--worn-to))
  );
  color: var(--ink);
  font-size: 11px;
  white-space: pre;
  opacity: 0.72;
}

.ours .stint { font-size: 12px; opacity: 1 }
.stint i { font-style: normal }

@container (width < 135px) { .stint i { display: none } }
@container (width < 88px) { .stint span { display: none } }
@container (width < 34px) { .stint b { display: none } }

.finish {
  display: flex;
  justify-content: space-between;
  padding: 0 4px 0 12px;
  color: var(--muted-foreground);
  font-size: 12px;
}

.ours .finish b { color: var(--team); font-size: 15px; line-height: 18px }
