<?xml version="1.0" encoding="UTF-8"?>
<SnowProfile xmlns="http://caaml.org/Schemas/SnowProfileIACS/v6.0.3">
  <timeRef><recordTime><TimeInstant>
    <timePosition>2027-01-03T09:30:00-07:00</timePosition>
  </TimeInstant></recordTime></timeRef>
  <locRef><name>North Bowl</name></locRef>
  <snowProfileResultsOf>
    <SnowProfileMeasurements dir="top down">
      <snowPackCond><hS><Components><height uom="cm">82</height></Components></hS></snowPackCond>
      <stratProfile>
        <Layer>
          <depthTop uom="cm">0</depthTop><thickness uom="cm">15</thickness>
          <grainFormPrimary>PP</grainFormPrimary><hardness uom="">F</hardness>
        </Layer>
        <Layer>
          <depthTop uom="cm">15</depthTop><thickness uom="cm">13</thickness>
          <grainFormPrimary>RG</grainFormPrimary><hardness uom="">1F</hardness>
        </Layer>
        <Layer>
          <depthTop uom="cm">28</depthTop><thickness uom="cm">19</thickness>
          <grainFormPrimary>RG</grainFormPrimary><hardness uom="">1F+</hardness>
        </Layer>
        <Layer>
          <depthTop uom="cm">47</depthTop><thickness uom="cm">1</thickness>
          <grainFormPrimary>SHxr</grainFormPrimary><hardness uom="">4F</hardness>
        </Layer>
        <Layer>
          <depthTop uom="cm">48</depthTop><thickness uom="cm">16</thickness>
          <grainFormPrimary>RG</grainFormPrimary><hardness uom="">P</hardness>
        </Layer>
        <Layer>
          <depthTop uom="cm">64</depthTop><thickness uom="cm">2</thickness>
          <grainFormPrimary>MFcr</grainFormPrimary><hardness uom="">P+</hardness>
        </Layer>
      </stratProfile>
      <stbTests>
        <ComprTest><failedOn>
          <Layer><depthTop uom="cm">47</depthTop></Layer>
          <Results><testScore>17</testScore><fractureCharacter>SP</fractureCharacter></Results>
        </failedOn></ComprTest>
        <ExtColumnTest><failedOn>
          <Layer><depthTop uom="cm">47</depthTop></Layer>
          <Results><testScore>ECTP19</testScore></Results>
        </failedOn></ExtColumnTest>
      </stbTests>
    </SnowProfileMeasurements>
  </snowProfileResultsOf>
</SnowProfile>
