.trays {
  display: flex;
  flex-wrap: wrap;
  align-items: center;
  gap: 5px;
  print-color-adjust: exact;
}

.times { font-size: 0.85rem; font-weight: 600; }

.tray {
  display: grid;
  grid-template-columns: repeat(var(--across), auto);
  gap: 2px;
  padding: 4px;
  border-radius: 5px;
  background: #40362f;
  box-shadow: inset 0 0 0 1px #6a5c52;
}

.piece {
  width: 8px;
  height: 8px;
  border-radius: 50%;
  background: #e9b063;
}

[data-shape="boule"] .piece { width: 13px; height: 13px; background: #d8944a; }
[data-shape="tin"] .piece { width: 9px; height: 26px; border-radius: 3px; background: #d8944a; }
[data-shape="baguette"] .piece { width: 5px; height: 30px; border-radius: 3px; }
[data-shape="croissant"] .piece { width: 10px; border-radius: 6px 6px 2px 2px; }
[data-shape="roll"] .piece { width: 7px; height: 7px; }

.tray .piece.spare { background: none; box-shadow: inset 0 0 0 1px #e6d5bd; }
