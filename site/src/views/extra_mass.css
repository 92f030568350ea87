.cost-bar { display: flex; height: 1.15rem }
.cost-bar > span {
  overflow: hidden;
  border-radius: 2px;
  box-shadow: inset -1px 0 var(--card);
  text-align: center;
  text-overflow: ellipsis;
  white-space: nowrap;
  line-height: 1.1rem;
  color: #0d1324;
  transition: width var(--glide);
  print-color-adjust: exact;
}
.cost-bar small { font-size: 0.72rem; color: inherit }
.hardware { background: var(--hardware) }
.propellant { background: var(--propellant) }

.margin-left { display: flex; justify-content: space-between; align-items: center; gap: 0.5rem }
.track { width: 6rem; height: 0.5rem; border-radius: 1rem; background: var(--border); overflow: hidden }
.track span { display: block; height: 100%; background: var(--payload); transition: width var(--glide) }

input { width: 14rem }

@media (max-width: 800px) {
  .cost-bar small { display: none }
}
