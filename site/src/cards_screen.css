.vase-cards {
  --bouquet-size: 2.4cm;
  display: grid;
  grid-template-columns: repeat(auto-fill, 8.5cm);
  gap: 0.4cm;
  padding: 0;
  list-style: none;
}

.vase-cards li {
  display: flex;
  align-items: center;
  justify-content: center;
  gap: 0.6cm;
  height: 5.5cm;
  margin: 0;
  border: 1px dashed var(--muted-foreground);
  break-inside: avoid;
}
.vase-cards strong { display: block; font: 700 1.9cm / 1 var(--font-heading) }
.vase-cards span { font-size: 0.5cm }

@media print { .screen-only { display: none } }
