/* A sheet of paper, with two holes punched in its margin. */
.paper {
  --hole: radial-gradient(circle, #e7e2dc 0.36rem, #c9c2ba 0.42rem, transparent 0.46rem);
  display: flex;
  flex-direction: column;
  gap: 1rem;
  max-width: 50rem;
  min-height: 12rem;
  padding: 1.75rem clamp(1rem, 4vw, 2.25rem) 1rem clamp(2.25rem, 8vw, 3.75rem);
  border: 1px solid #d6d0c9;
  background: var(--hole) 2% 30% / 1rem 1rem no-repeat, var(--hole) 2% 70% / 1rem 1rem no-repeat, #fffefb;
  box-shadow: 0 2px 8px #0000000f;
  color: #1c1917;
  overflow-wrap: anywhere;
}

.paper header, .paper footer { display: flex; gap: 1rem; align-items: baseline; justify-content: space-between }
.paper header { padding-bottom: 0.5rem; border-bottom: 2px solid }
.paper h3 { margin: 0; font-size: 1.2rem }
.paper strong { flex: none; font-size: 1.75rem; line-height: 1 }
.paper p { flex: 1; margin: 0; line-height: 1.6; white-space: pre-wrap; tab-size: 2 }
.paper footer { padding-top: 0.5rem; border-top: 1px solid #d6d0c9; color: #57534e; font-size: 0.8rem }

@page { size: A4; margin: 15mm 15mm 15mm 25mm }

@media print {
  .paper { max-width: none; min-height: 260mm; padding: 0; border: 0; background: none; box-shadow: none; break-inside: avoid }
  .paper p { max-width: none; font: var(--type-size) / 1.35 Arial, "Liberation Sans", sans-serif }
}
