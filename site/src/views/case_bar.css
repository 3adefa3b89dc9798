.case-bar {
  display: flex;
  flex-wrap: wrap;
  align-items: center;
  justify-content: space-between;
  gap: 0.5rem;
  padding-bottom: 0.7rem;
  border-bottom: 3px double #b9a883;
}

.pager { display: flex; align-items: center; margin-left: -0.6rem }
h2 { font: 700 1.5rem var(--font-heading) }
.segmented { background: #e5dabf }
