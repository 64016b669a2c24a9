.farm-name::before {
  content: "";
  display: inline-block;
  width: 0.6em;
  height: 0.6em;
  margin-inline-end: 0.5em;
  border-radius: 50%;
  background: var(--mark);
}

.share-bar { display: flex; height: 10px; border-radius: 5px; overflow: hidden }
.share-bar span { flex-basis: 0; background: var(--mark); transition: opacity 0.2s }
.share-bar span + span { box-shadow: inset 1.5px 0 var(--card) }
.share-bar .faded { opacity: 0.18 }
