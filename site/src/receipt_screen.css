.controls, .slip { width: 100%; max-width: 32rem; margin-inline: auto }
.slip hgroup { padding-bottom: 1rem; border-bottom: 3px double var(--border); text-align: center }
.leaving { margin-block: 0 }
.stub { padding-top: 1rem; border-top: 2px dashed var(--border); text-align: center }
.code { font: 700 1.4rem ui-monospace, monospace }

@media print {
  .controls { display: none }
}
